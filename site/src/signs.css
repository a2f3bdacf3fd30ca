.sign {
  position: absolute;
  translate: -50% -50%;
  font-size: max(9px, 2.2cqw);
  font-weight: 800;
  line-height: 1.1;
  text-align: center;
  white-space: nowrap;
  pointer-events: none;
}

.exit { padding: 0.25em 0.35em; border: 2px solid var(--ink); border-radius: 0.45em; background: var(--tint); }
.exit strong { display: block; font-size: 1.25em; font-weight: 800; }
.exit.worst { box-shadow: 0 0 0 0.2em var(--ink); }

.tag { z-index: 0; padding: 0.1em 0.25em; border-radius: 0.3em; background: var(--ink); color: white; font-size: max(10px, 1.9cqw); }

.tag span {
  position: absolute;
  bottom: calc(50% + 2.5cqw);
  left: 50%;
  translate: -50%;
  padding: 0.05em 0.25em;
  border: 2px solid var(--ink);
  border-radius: 0.3em;
  background: white;
  color: var(--ink);
}

.at-top span { top: calc(50% + 2.5cqw); bottom: auto; }
.gauge.spilling { background: var(--alarm); color: white; }

.dug { position: absolute; top: 55%; left: calc(100% - 0.3em); padding: 0.08em; border: 2px solid var(--ink); border-radius: 50%; background: var(--signal); color: var(--ink); }
.dug :global(svg) { display: block; width: 0.95em; height: 0.95em; stroke-width: 4.5; }

/* Where tags overlap, a pond's only gauge goes on top. */
.tag:has(.gauge) { z-index: 1; }

.key { display: grid; gap: 0.2em; padding: 0.3em; border: 2px solid var(--ink); border-radius: 0.45em; background: white; font-size: max(8px, 1.85cqw); }
.key div { display: flex; align-items: center; gap: 0.3em; }
.key i { width: 1.2em; height: 1.2em; border: 1px solid var(--ink); background: var(--held-tint); }
.key .striped { background: repeating-linear-gradient(-45deg, var(--held-tint) 0 0.3em, var(--tint) 0.3em 0.6em); }
