.modes { display: grid; grid-template-columns: minmax(0, 1fr); gap: 2px; margin: 0 -8px; padding: 0; list-style: none }

.modes button {
  display: flex;
  align-items: center;
  gap: 4px;
  width: 100%;
  padding: 6px 8px;
  border-radius: var(--radius);
}

.modes button:hover { background: var(--muted) }
.modes button[aria-pressed="true"] { background: color-mix(in srgb, var(--guess) 14%, transparent); font-weight: 650 }
.name { flex: 1; overflow: hidden; text-align: start; text-overflow: ellipsis; white-space: nowrap }

.mark {
  display: inline-flex;
  align-items: center;
  gap: 3px;
  height: 20px;
  padding: 0 6px;
  border-radius: 10px;
  font-size: 0.85rem;
  font-weight: 650;
  color: var(--tone);
  background: color-mix(in srgb, var(--tone) 10%, var(--background));
}
