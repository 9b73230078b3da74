.lasso { fill: var(--by-hand); fill-opacity: 0.08; stroke: var(--by-hand); pointer-events: none }
.corner { fill: var(--paper); stroke: var(--by-hand); stroke-width: 2; cursor: nwse-resize }
