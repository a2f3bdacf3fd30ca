.tint { stroke: white; stroke-width: 0.5; }
.held { fill: var(--held-tint); }
.escapes { fill: var(--tint); }
