.obstacle { stroke: var(--route) }
rect, path { vector-effect: non-scaling-stroke }
rect { fill: var(--route); fill-opacity: 0.12; stroke-width: 1.6 }
path { stroke-width: 0.8 }

text {
  fill: var(--route);
  stroke: var(--turf);
  stroke-width: 0.4em;
  stroke-linejoin: round;
  paint-order: stroke;
  font-weight: 600;
  text-anchor: middle;
  dominant-baseline: central;
}
