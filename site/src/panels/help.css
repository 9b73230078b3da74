.steps { display: grid; gap: 6px; margin: 0; padding-left: 20px; color: var(--muted-foreground) }
.steps li { margin: 0 }

.help { width: min(820px, 100vw - 32px); max-width: none }
header { display: flex; align-items: center; justify-content: space-between }
header h2 { margin: 0 }
.sheets { display: grid; grid-template-columns: repeat(auto-fit, minmax(min(280px, 100%), 1fr)); gap: 8px 36px }
.sheets p { margin-top: 14px }

.terms { display: block; margin: 0 }
.terms dt { color: var(--foreground); font-weight: 650 }
.terms dd { margin: 0 0 10px }
