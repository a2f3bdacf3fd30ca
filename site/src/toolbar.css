#prompt {
  grid-area: prompt;
  display: flex;
  align-items: center;
  height: 2.6rem;
  max-width: none;
  margin: 0;
  padding: 0 14px;
  border-top: 3px solid var(--ink);
  font-size: 1.1rem;
  font-weight: 700;
  line-height: 1.05;
}

#prompt.refusal { background: var(--alarm); color: white; }

.tools { grid-area: tools; display: grid; grid-template-columns: repeat(6, 1fr); gap: 10px; padding: 6px 12px 10px; }
.tools button { flex-direction: column; gap: 2px; min-height: 72px; padding-inline: 0; }
.slice { fill: none; stroke: currentColor; stroke-linecap: round; stroke-linejoin: round; }

@media (width < 620px) {
  #prompt { height: 3.4rem; font-size: 0.95rem; }
  .tools { grid-template-columns: repeat(3, 1fr); }
}
