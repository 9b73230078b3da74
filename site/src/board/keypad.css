.keypad { display: grid; gap: 8px; justify-items: center; text-align: center }
.row { --gap: 6px; justify-content: center }
p { margin: 0 }
strong { color: var(--trap) }

.cap { min-width: 46px; border: 1px solid var(--pencil); border-bottom-width: 3px; background: var(--paper); font-weight: 650 }
.cap.last { border-color: var(--clear); color: var(--clear) }
