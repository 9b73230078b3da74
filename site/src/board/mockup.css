.pane rect { fill: var(--paper); stroke: var(--pencil); filter: drop-shadow(0 3px 6px rgb(20 30 60 / 0.14)) }
.pane path { stroke: var(--border) }
.pane text { fill: var(--ink); font-size: 14px; font-weight: 650; dominant-baseline: central }
.invitation { fill: var(--muted-foreground); font-size: 17px; text-anchor: middle }
.scrim { fill: light-dark(rgb(60 72 96 / 0.38), rgb(0 0 0 / 0.6)) }

.group rect { fill: none; stroke: var(--pencil); stroke-opacity: 0.55 }
.group text { fill: var(--muted-foreground); font-size: 13px; font-weight: 650; dominant-baseline: central }
.group text { stroke: var(--paper); stroke-width: 8; stroke-linejoin: round; paint-order: stroke; stroke-dasharray: none }
.group tspan { font-weight: 400 }
.group.ghost { opacity: 0.4; stroke-dasharray: 4 4 }

.outline { fill: transparent }
.piece[data-status="disabled"] .sketch { opacity: 0.36 }
.piece[data-status="hidden"] .sketch { opacity: 0.13 }
.piece[data-status="hidden"] .outline { stroke: var(--pencil); stroke-dasharray: 4 4 }
.showing { fill: var(--ink) }
.piece[aria-current] :global(text) { font-weight: 700 }
.halo { fill: var(--tone); fill-opacity: 0.13; stroke: var(--tone); stroke-width: 1.5; stroke-opacity: 0.6 }

.piece { outline: none }
.piece[tabindex="0"] { cursor: move }
.piece[tabindex="0"]:hover .outline { stroke: var(--guess) }
.piece[tabindex="0"][aria-pressed="true"] .outline { stroke: var(--by-hand); stroke-width: 5; stroke-dasharray: none; fill: var(--paper); paint-order: stroke }
.piece[tabindex="0"]:focus-visible:not([aria-pressed="true"]) .outline { stroke: var(--ink); stroke-width: 5; stroke-dasharray: 5 3 }
.group text { cursor: move }
