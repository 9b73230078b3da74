.count { pointer-events: none; --color: var(--guess) }
.start { --color: var(--clear) }
.trapped { --color: var(--trap) }
.cut-off { --color: var(--unreachable) }

circle { fill: var(--color); stroke: var(--paper); stroke-width: 2 }
text { fill: var(--paper); font-size: 12.5px; font-weight: 700; text-anchor: middle; dominant-baseline: central }
