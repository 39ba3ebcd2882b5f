.plan { user-select: none }

.piece, .fixture, .plan :global(.spot) { cursor: grab; outline: none }
.piece:active, .fixture:active, .plan :global(.spot):active { cursor: grabbing }

.halo { fill: var(--chosen); fill-opacity: 0 }
.halo.yielding { pointer-events: none }
.piece:hover .halo, .piece.pointed-at .halo { fill-opacity: 0.1 }
.piece .chosen { fill-opacity: 0.14; stroke: var(--chosen); stroke-width: 2.5 }

.fixture[aria-pressed="true"] { --route: var(--chosen) }
.fixture[aria-pressed="true"] :global(rect) { stroke-width: 3 }
