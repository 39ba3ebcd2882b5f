.marks { pointer-events: none; stroke-linecap: round; stroke-linejoin: round }

.true-heading { fill: none; stroke: var(--route); stroke-width: 2; opacity: 0.75 }
.true-heading line { stroke-dasharray: 9 7 }
.glance { fill: none; stroke: var(--caution); stroke-width: 2; stroke-dasharray: 4 5 }
.paw { fill: var(--turf) }
.paw .disc { fill: var(--fault) }
