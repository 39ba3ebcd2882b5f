.floor { fill: var(--turf) }
.fence { fill: none; stroke: var(--fence); stroke-width: 3.5; stroke-linejoin: round }

line { stroke: var(--fence); stroke-width: 0.6; opacity: 0.1 }
line.numbered { opacity: 0.32 }

text {
  fill: var(--muted-foreground);
  text-anchor: middle;
  dominant-baseline: central;
}
.compass { font-size: 0.9em; font-weight: 600; letter-spacing: 0.333em }
