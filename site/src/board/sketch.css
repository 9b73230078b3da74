text { fill: var(--ink); font-size: 14px; dominant-baseline: central }
.centered { text-anchor: middle }
.hint { fill: var(--muted-foreground) }
.raised { fill: var(--paper-shade); stroke: var(--pencil) }
.sunken { fill: var(--paper); stroke: var(--pencil) }
.mark { fill: none; stroke: var(--ink); stroke-width: 1.6; stroke-linecap: round; stroke-linejoin: round }
.track { stroke: var(--pencil); stroke-width: 4; stroke-linecap: round; opacity: 0.45 }
.dot { fill: var(--ink) }
