ul { margin: 0 0 16px; padding: 0; list-style: none; }
li { display: flex; align-items: center; justify-content: space-between; gap: 12px; margin: 0; padding: 10px 0; border-bottom: 2px solid var(--ink); }
li p { margin: 2px 0 0; }
li button { flex: none; }
li div { flex: 1; }
[role="checkbox"] { flex-direction: column; gap: 0; min-height: 72px; }
[aria-checked="true"] { background: var(--ink); color: var(--signal); }
.phrase { white-space: nowrap; }
.stop { margin-top: 6px; padding-left: 8px; border-left: 6px solid var(--signal); }
.stop :is(b, strong) { font-weight: 800; white-space: nowrap; }
.stop strong { padding: 1px 6px; border-radius: 4px; background: var(--alarm); color: white; }

/* "Job list" is on the left of a narrow page, and a quick second press mustn't land on a tick. */
@media (width < 700px) {
  li { display: grid; grid-template-columns: 1fr auto; }
  li div { grid-area: 1 / 1 / 3; }
}
