path { fill: none; stroke-linejoin: round; }
text { text-anchor: middle; dominant-baseline: central; font-weight: 700; }

.marsh { fill: #cfe2dc; }
.reed { stroke: #3d6b58; stroke-width: 0.3; stroke-linecap: round; }
.street { stroke: #70757b; stroke-width: 8; stroke-linecap: round; }
.grate { fill: #d9dcdf; stroke: var(--ink); stroke-width: 0.45; }
.creek-bank { stroke: #2c6ba3; stroke-width: 5.6; }
.creek { stroke: #a5d1f2; stroke-width: 4.8; }
.house { fill: #faf6ec; stroke: #5b5648; stroke-width: 0.3; }
.tree { fill: #b4c99b; stroke: #5c7545; stroke-width: 0.3; }

.contour { stroke: #3a2410; stroke-opacity: 0.4; stroke-width: 0.14; }
.contour.heavy { stroke-opacity: 0.62; stroke-width: 0.3; }
.height { font-size: 2.2px; fill: #3a2410; stroke: white; stroke-width: 0.55; stroke-linejoin: round; paint-order: stroke; }

.shoulders { stroke: rgb(48 56 70 / 0.2); stroke-linecap: round; }
.road { stroke: rgb(48 56 70 / 0.58); stroke-linecap: round; }
.road-middle { stroke: white; stroke-width: 0.35; stroke-dasharray: 2.5 2.5; }
.road-name { font-size: 2.6px; fill: white; stroke: var(--ink); stroke-width: 1.1; stroke-linejoin: round; paint-order: stroke; }

.fence { stroke: var(--ink); stroke-width: 0.6; }
.scale { stroke: var(--ink); stroke-width: 0.3; }

#north circle { fill: white; stroke: var(--ink); stroke-width: 0.4; }
#north path, #north text { fill: var(--ink); font-size: 4px; }
