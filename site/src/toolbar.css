.strip { grid-area: prompt; container-type: inline-size; display: flex; height: 2.6rem; border-top: 3px solid var(--ink); }

#prompt {
  flex: 1;
  display: flex;
  align-items: center;
  max-width: none;
  margin: 0;
  padding: 0 14px;
  font-size: 1.1rem;
  font-weight: 700;
  line-height: 1.05;
}

/* The longest message has to fit beside the warning too. */
#prompt:not(:only-child) { font-size: clamp(0.75rem, 2.25cqw, 1.1rem); }
#prompt.refusal { background: var(--alarm); color: white; }

.tools { grid-area: tools; display: grid; grid-template-columns: repeat(6, 1fr); gap: 10px; padding: 6px 12px 10px; }
.tools button { flex-direction: column; gap: 2px; min-height: 72px; padding-inline: 0; }
.slice { fill: none; stroke: currentColor; stroke-linecap: round; stroke-linejoin: round; }

@media (width < 620px) {
  .strip { height: 3.4rem; }
  #prompt { font-size: 0.95rem; }
  #prompt:not(:only-child) { font-size: min(3.2cqw, 0.95rem); }
  .tools { grid-template-columns: repeat(3, 1fr); }
}
