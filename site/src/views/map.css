.dog-lane { fill: var(--lane); opacity: 0.3 }

polyline {
  fill: none;
  stroke: var(--route);
  stroke-width: 2.2;
  stroke-linecap: round;
  stroke-linejoin: round;
}
.weave { stroke-width: 1.5 }
.leg path { fill: var(--route) }
.astray { --route: var(--fault) }
.astray polyline { stroke-dasharray: 2 6 }

.cone circle { fill: #f2740d; stroke: #a84a06; stroke-width: 1 }
.cone .tip { stroke: #fff; stroke-width: 1.8 }

.tether { stroke: var(--route); stroke-width: 1; opacity: 0.5 }

.grip { fill: transparent }
.spot circle { fill: var(--flag, var(--route)); stroke: var(--turf); stroke-width: 2 }
.spot text {
  fill: var(--turf);
  font-weight: 700;
  text-anchor: middle;
  dominant-baseline: central;
}

.stand { --front: var(--route) }
.glow { fill: var(--flag, none); opacity: 0.25 }
.flagged { --flag: var(--caution) }
.faulty { --flag: var(--fault) }
