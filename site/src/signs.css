.sign {
  position: absolute;
  translate: -50% -50%;
  font-size: max(10px, 2.2cqw);
  font-weight: 800;
  line-height: 1.1;
  text-align: center;
  white-space: nowrap;
  pointer-events: none;
}

.exit { padding: 0.25em 0.35em; border: 2px solid var(--ink); border-radius: 0.45em; background: var(--tint); }
.exit strong { display: block; font-size: 1.25em; font-weight: 800; }
.exit.worst { box-shadow: 0 0 0 0.2em var(--ink); }
