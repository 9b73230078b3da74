.log { max-height: 62dvh; margin: 0; padding: 0; overflow-y: auto; position: relative; list-style: none }
li { display: grid; grid-template-columns: 56px minmax(0, 1fr); align-items: center; margin: 0; padding: 4px 0; overflow-wrap: anywhere }
.cause { color: var(--muted-foreground) }
