section { outline: none }

.note {
  display: grid;
  gap: 8px;
  padding: 10px 12px;
  border: 1px solid var(--border);
  border-radius: var(--radius);
  overflow-wrap: anywhere;
}

.note.open, .note.verdict {
  border-color: color-mix(in srgb, var(--tone) 55%, transparent);
  background: color-mix(in srgb, var(--tone) 6%, var(--background));
}

.note > button { display: grid; justify-content: start; gap: 2px; width: 100%; text-align: start; white-space: normal }
strong { display: flex; align-items: center; gap: 6px; color: var(--tone) }
strong :global(svg) { flex: none }
