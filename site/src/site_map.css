/* The map keeps the shape that frame.stet gives it, and its scenery runs on to fill the window. */
.map-window {
  position: relative;
  grid-area: map;
  container-type: size;
  display: grid;
  place-items: center;
  overflow: clip;
  background: #e4e9d8;
  user-select: none;
  -webkit-user-select: none;
}

.map-sheet { position: relative; isolation: isolate; container-type: inline-size; width: min(100cqw, 100cqh * 138 / 87); }
svg { display: block; width: 100%; overflow: visible; touch-action: none; }
.over-tags { position: absolute; inset: 0; z-index: 2; pointer-events: none; }

.rainfall {
  position: absolute;
  inset: -160px 0 0;
  background: url(./rain.svg) 0 0 / 160px 160px;
  pointer-events: none;
  animation: fall 0.4s linear infinite;
}

@keyframes fall {
  to { translate: 0 160px; }
}

@media (prefers-reduced-motion: reduce) {
  .rainfall { display: none; }
}

.crosshair { display: none; fill: none; stroke: var(--ink); stroke-width: 0.6; filter: drop-shadow(0 0 0.3px white); }
svg:focus-visible { outline-offset: -4px; }
svg:focus-visible .crosshair { display: inline; }
svg:focus:not(:focus-visible) { outline: none; }
