path { fill: none; stroke-linecap: round; stroke-linejoin: round; }

/* A line's edge is as wide as gesture.line_width, which works.stet gives it. */
.edge { stroke: var(--ink); }
.body { stroke-width: 1.8; }

.piece-berm .body { stroke: #e79a3c; }
.piece-berm .marks { stroke: var(--ink); stroke-width: 1.8; stroke-dasharray: 0.3 1.2; stroke-linecap: butt; }
.piece-ditch .body { stroke: white; }
.piece-ditch .marks { stroke: var(--water); stroke-width: 0.6; stroke-dasharray: 1.4 1.4; }
.piece-trap .edge { stroke-width: 1.1; }
.piece-trap .body { stroke: white; stroke-width: 0.25; }

/* A piece's edge is broken until it's dug. */
.planned .edge { stroke-dasharray: 1.8 1.2; stroke-linecap: butt; }

#draft .body { stroke: var(--signal); }
#draft.refused .edge, #draft.refused .marks { stroke: white; }
#draft.refused .body { stroke: var(--alarm); }
#draft.refused .piece-trap .body { fill: var(--alarm); }
#draft .piece-trap .marks { stroke: none; }

#peg > * { fill: var(--signal); stroke: var(--ink); stroke-width: 0.5; }
#peg > path { fill: var(--ink); }
