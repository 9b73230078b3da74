.alert { display: grid; grid-template-columns: minmax(0, 1fr); gap: 8px; margin: 0 }
p { margin: 0 }
.row { --gap: 8px }
.row button { border: 1px solid var(--border); background: var(--paper) }
