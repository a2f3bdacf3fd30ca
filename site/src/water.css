path { fill: none; stroke-linecap: round; stroke-linejoin: round; }

.running { stroke: var(--mud); }
.outfall { fill: var(--mud); }
.ponds { fill: #5ab4f5; stroke: var(--water); stroke-width: 0.3; }

.trail-edge { stroke: white; stroke-width: 2; }
.trail { stroke: var(--water); stroke-width: 1.2; }
.trail-beads { stroke: white; stroke-width: 0.6; stroke-dasharray: 0 3; }
.drop { fill: var(--water); stroke: white; stroke-width: 0.5; }

@media (prefers-reduced-motion: no-preference) {
  .trail-beads { animation: run-downhill 0.3s linear 20; }
}

@keyframes run-downhill {
  to { stroke-dashoffset: -3; }
}
