.wire { pointer-events: none; color: var(--guess); opacity: 0.8 }
.wire.long { opacity: 0.42 }
.line { fill: none; stroke: currentColor; stroke-width: 1.6; stroke-linecap: round }
.head { fill: currentColor }

[data-tone="by_hand"] { color: var(--by-hand) }
[data-tone="jump"] { color: var(--jump) }
[data-tone="trail"] { color: var(--clear) }
.wire:not([data-tone="guess"]) { opacity: 1 }
.wire:not([data-tone="guess"]) .line { stroke-width: 2.6 }
.passing .line { stroke-dasharray: 5 6 }

/* While one control is selected, its own wires stand out. */
.wire.wire.in-background { opacity: 0.2 }
