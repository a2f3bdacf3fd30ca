/* The rows have set heights, so that new words never move the map from under a finger. */
main {
  display: grid;
  grid-template: "headline aside" auto "map aside" minmax(0, 1fr) "prompt aside" auto "tools aside" auto / minmax(0, 1fr) 16rem;
  height: 100dvh;
  min-height: 34rem;
}

.headline { grid-area: headline; container-type: inline-size; border-bottom: 3px solid var(--ink); background: var(--tint); }
.headline.all-held { background: var(--held-tint); }

.headline p {
  display: flex;
  align-items: center;
  height: 3em;
  max-width: none;
  margin: 0;
  padding: 0 0.6em;
  font-size: clamp(1.25rem, 3.6cqw, 2.6rem);
  font-weight: 800;
  line-height: 1.12;
  letter-spacing: -0.01em;
}

aside {
  grid-area: aside;
  display: grid;
  gap: 12px;
  align-content: space-between;
  padding: 12px;
  overflow-y: auto;
  border-left: 3px solid var(--ink);
}

h1 { display: flex; align-items: center; gap: 8px; margin: 0; font-size: 1.4rem; font-weight: 800; }
hgroup p { margin: 2px 0 0; color: var(--ink); font-size: 0.9rem; font-weight: 600; }
.pair { display: grid; grid-auto-flow: column; grid-auto-columns: 1fr; gap: 8px; }
.outcome, .digger { display: grid; gap: 8px; align-content: start; }

@media (orientation: portrait), (width < 700px) {
  main {
    grid-template: "headline" auto "map" minmax(calc(100vw * 87 / 138), 1fr) "prompt" auto "tools" auto "aside" auto / minmax(0, 1fr);
    height: auto;
    min-height: 100dvh;
  }

  aside { grid-template-columns: repeat(auto-fit, minmax(13rem, 1fr)); column-gap: 18px; border-left: 0; border-top: 3px solid var(--ink); }
  hgroup { grid-column: 1 / -1; display: flex; flex-wrap: wrap; align-items: center; justify-content: space-between; }
}

@media (width < 620px) {
  .headline p { height: 4.8em; }
}
