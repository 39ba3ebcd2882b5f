.team { pointer-events: none; stroke-linecap: round; filter: drop-shadow(0 1px 1.5px #0007) }

.shirt { fill: #2f7de1 }
.face { fill: #e9b991 }
.hair { fill: #4a2f1d }
.lead, .collar { fill: none; stroke: #d6322a; stroke-width: 1.6 }

.coat { fill: #c9853b; stroke: #7a4a1c; stroke-width: 0.7 }
.ear { fill: #7a4a1c }
.nose { fill: #222 }
.tail { fill: none; stroke: #a96a2a; stroke-width: 3; transform-origin: 0 15px }

@media (prefers-reduced-motion: no-preference) {
  .tail { animation: wag 0.22s ease-in-out infinite alternate }
}

@keyframes wag {
  from { rotate: -22deg }
  to { rotate: 26deg }
}
