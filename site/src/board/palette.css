.tiles { display: flex; flex-wrap: wrap; justify-content: center; gap: 5px }

button { flex: 1 1 56px; min-width: max-content; max-width: 84px; background: var(--paper); border: 1px solid var(--border); flex-direction: column; gap: 3px; height: auto; padding: 7px 2px 5px; font-size: 0.84rem }
button :global(svg) { width: 18px; height: 18px; color: var(--guess) }
button:hover { border-color: var(--guess) }
