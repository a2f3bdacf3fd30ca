@import "stet/look";

@palette { color: #0b5fa5; gray: neutral; buttons: ink }

/* The page is read in the sun, so it's black on white even on a device that's set to dark. */
:root {
  color-scheme: only light;
  --font-size: 18px;
  --radius: 10px;
  --ink: #14161a;
  --signal: #ffd60a;
  --alarm: #b3120c;
  --water: #0a4fc4;
  --mud: #5c300c;
  --held-tint: #8fe3d0;
}

/* Each exit has a tint for the ground that drains to it. */
.to-creek { --tint: #ff8f78; }
.to-wetland { --tint: #ffc6e3; }
.to-drain { --tint: #ffdb66; }
.to-gardens { --tint: #bfb0ff; }

body { background: white; color: var(--ink); line-height: 1.2; font-variant-numeric: tabular-nums; }

/* Every button is big enough for a glove, and the chosen one is solid black. */
button {
  min-width: 64px;
  min-height: 64px;
  padding: 4px 10px;
  border: 3px solid var(--ink);
  background: white;
  color: var(--ink);
  font-size: 1.1rem;
  font-weight: 800;
  line-height: 1.15;
  touch-action: manipulation;
}

button svg { width: 26px; height: 26px; stroke-width: 2.4; }
button:active { background: var(--signal); }
button[aria-pressed="true"] { background: var(--ink); color: var(--signal); }
button:disabled { border-style: dashed; opacity: 0.5; }
:focus-visible { outline: 4px solid var(--water); outline-offset: 1px; }

dialog { width: min(30rem, 100vw); border: 3px solid var(--ink); background: white; color: var(--ink); font-weight: 600; scroll-padding-top: 64px; }
dialog h2 { margin: 0; font-size: 1.6rem; font-weight: 800; }
dialog h3 { margin: 0; font-size: 1.15rem; font-weight: 800; }
dialog p { color: inherit; font-size: 1rem; line-height: 1.3; }
dialog kbd { border-color: var(--ink); color: var(--ink); }

/* A sheet's header stays in sight and on one row, since it may warn that work isn't saved. */
dialog header { position: sticky; top: -1.5rem; z-index: 1; display: flex; flex-wrap: nowrap; align-items: center; justify-content: space-between; background: white; }
dialog header :is(h2, button) { flex: none; }

/* The question goes under the job list's header, with its choices higher than "Clear the site" can
   be. Stet drops a plain double click, but no other quick press may answer it either. */
dialog.confirm { margin-top: 6rem; padding: 12px; }
.confirm-buttons { display: grid; grid-template-columns: 1fr 1fr; gap: 24px; margin-top: 8px; }
.confirm-buttons .danger { background: var(--alarm); color: white; }

/* On anything bigger than a phone, the job list takes the controls' place, and the map makes room. */
@media (width >= 560px) and (height >= 480px) {
  :root { --jobs-width: min(30rem, 46vw); --jobs-height: 46dvh; }
  :root main.beside-jobs { grid-template: "headline" auto "map" minmax(0, 1fr) "prompt" auto / minmax(0, 1fr); min-height: 0; }
  :root main.beside-jobs > :is(aside, .tools) { display: none; }
  #job-list { box-shadow: none; }
  #job-list::backdrop { background: none; backdrop-filter: none; }

  @media (orientation: landscape) {
    :root main.beside-jobs { width: calc(100% - var(--jobs-width)); height: 100dvh; }
    .beside-jobs #headline { font-size: min(3.6cqw, 2.6rem); }
    #job-list { width: var(--jobs-width); }
  }

  @media (orientation: portrait) {
    :root main.beside-jobs { height: calc(100dvh - var(--jobs-height)); }

    /* The sheet sets its own height and margins, in its style attribute. */
    #job-list { width: 100%; max-width: none; height: var(--jobs-height) !important; margin: auto 0 0 !important; padding-top: 0; }

    /* "Close" goes on the left, since a quick second press would land on Undo at the right. */
    #job-list header { top: 0; flex-direction: row-reverse; padding-block: 6px; }
  }
}
