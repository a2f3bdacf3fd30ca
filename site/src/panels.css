section { display: grid; gap: 6px; align-content: start; }
h2, dl > div { display: flex; justify-content: space-between; gap: 8px; margin: 0; }
h2 { font-size: 1.05rem; font-weight: 800; }
dl { display: grid; gap: 2px; margin: 0; }
dt, dd { margin: 0; font-size: 1.05rem; font-weight: 700; color: var(--ink); }
p { margin: 0; font-size: 0.95rem; font-weight: 700; }
dt { display: flex; align-items: center; gap: 8px; }
i { width: 20px; height: 20px; border: 2px solid var(--ink); border-radius: 4px; }

.storms, .scopes { display: grid; grid-template-columns: 1fr 1fr; gap: 8px; }
.storms button { flex-direction: column; gap: 0; }
.scopes button { padding-inline: 0; white-space: nowrap; }
.storms small { color: inherit; font-size: 0.95rem; font-weight: 600; }
.storms .play { grid-column: 1 / -1; flex-direction: row; gap: 8px; background: var(--signal); }

.bar { display: flex; height: 22px; overflow: hidden; border: 2px solid var(--ink); border-radius: 6px; }
.soaked { background: #e3d3b4; }
.held { background: var(--held-tint); }
.escaped { background: var(--mud); }
.time-left { background: repeating-linear-gradient(-45deg, var(--signal) 0 12px, var(--ink) 12px 18px); }
