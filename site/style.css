@import "stet/look";

@palette { color: #0b5fa5; gray: neutral; buttons: ink }

/* The page is read in the sun, so it's black on white even on a device that's set to dark. */
:root {
  color-scheme: only light;
  --font-size: 18px;
  --radius: 10px;
  --ink: #14161a;
  --signal: #ffd60a;
  --alarm: #b3120c;
  --water: #0a4fc4;
  --mud: #5c300c;
  --held-tint: #8fe3d0;
  --held-strong: #00614f;
}

/* Each exit has a tint for the ground that drains to it, and a strong color for words and edges. */
.to-creek { --tint: #ff8f78; --strong: #a81800; }
.to-wetland { --tint: #ffc6e3; --strong: #9c1260; }
.to-drain { --tint: #ffdb66; --strong: #735200; }
.to-gardens { --tint: #bfb0ff; --strong: #4a2bb5; }
