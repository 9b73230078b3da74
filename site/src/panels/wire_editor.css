section { gap: 6px }
.wire-row { display: grid; grid-template-columns: 46px minmax(0, 1fr); align-items: center; gap: 2px 8px }
.by-hand kbd, .by-hand :global(select) { border-color: var(--by-hand); color: var(--by-hand) }
.detour, .link { grid-column: 2; justify-self: start; font-size: 0.88rem; overflow-wrap: anywhere }
.hint { font-size: 0.88rem }
