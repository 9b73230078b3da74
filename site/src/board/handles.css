.lasso { fill: var(--by-hand); fill-opacity: 0.08; stroke: var(--by-hand); pointer-events: none }
.corner { fill: var(--paper); stroke: var(--by-hand); stroke-width: 2; cursor: nwse-resize }

.handle { cursor: crosshair }
.handle rect { fill: var(--paper); stroke: var(--by-hand); stroke-width: 1.2 }
.handle text { fill: var(--by-hand); font-size: 13px; font-weight: 700; text-anchor: middle; dominant-baseline: central }
.handle:is(.by-hand, :hover) rect { fill: var(--by-hand) }
.handle:is(.by-hand, :hover) text { fill: var(--paper) }

.loose-wire { fill: var(--by-hand); stroke: var(--by-hand); stroke-width: 2.5; pointer-events: none }
.loose-wire rect { fill-opacity: 0.12 }
