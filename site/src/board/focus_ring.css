.focus-ring { color: var(--clear); fill: currentColor; fill-opacity: 0.1; stroke: currentColor; stroke-width: 3; pointer-events: none }
.trapped { color: var(--trap) }

@media (prefers-reduced-motion: no-preference) {
  .focus-ring { transition: x 0.2s, y 0.2s, width 0.2s, height 0.2s, color 0.2s }
}
