/* The map keeps the shape that frame.stet gives it, and its scenery runs on to fill the window. */
.map-window {
  grid-area: map;
  container-type: size;
  display: grid;
  place-items: center;
  overflow: clip;
  background: #e4e9d8;
  user-select: none;
  -webkit-user-select: none;
}

.map-sheet { position: relative; container-type: inline-size; width: min(100cqw, 100cqh * 138 / 87); }
svg { display: block; width: 100%; overflow: visible; touch-action: none; }
