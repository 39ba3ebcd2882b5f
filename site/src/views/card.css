/* Signs are printed on white card, so they look the same in the dark. */
.sign-card { --edge: #22303a; --paper: #fff; --ink: #22303a }
.family-halts { --edge: #b3261e; --ink: #fff }
.family-cones { --edge: #c2570c }
.family-paces { --edge: #1d5fb4; --paper: #e8f1fd; --ink: #17498a }
.family-ends { --edge: #14532d; --paper: #1f7a45; --ink: #fff }

.card-icon { width: var(--card-size, 2rem); height: var(--card-size, 2rem); flex: none }

rect { fill: var(--paper); stroke: var(--edge); stroke-width: 1.8 }
.front { fill: var(--front, var(--edge)) }
.octagon { fill: #c62f26 }
.arrow {
  fill: none;
  stroke: var(--ink);
  stroke-width: 2.4;
  stroke-linecap: round;
  stroke-linejoin: round;
}
.family-cones .arrow { stroke-width: 1.4 }
circle { fill: #f2740d }

text {
  fill: var(--ink);
  font: 700 9.5px Arial, sans-serif;
  text-anchor: middle;
  dominant-baseline: central;
}
.family-halts text { font-size: 9px }
.family-halts .short { font-size: 13px }
.family-halts .long { font-size: 8px }
