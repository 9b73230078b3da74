.suggestion { padding-top: 8px; border-top: 1px solid color-mix(in srgb, var(--tone) 25%, transparent) }
.row { --gap: 6px }
.row:empty { display: none }
.row button { border: 1px solid var(--border); background: var(--paper) }
.row .fix { border-color: var(--tone); background: var(--tone); color: var(--paper) }
