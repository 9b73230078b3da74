.app {
  display: grid;
  grid-template: "bar bar bar" auto "checks desk details" minmax(0, 1fr) / 288px minmax(0, 1fr) 288px;
  height: 100dvh;
  outline: none;
}

.checks { grid-area: checks; border-right: 1px solid var(--border) }
.details { grid-area: details; border-left: 1px solid var(--border) }
.checks, .details, .desk { overflow-y: auto; position: relative }

.desk {
  grid-area: desk;
  display: flex;
  flex-direction: column;
  gap: 10px;
  padding: 12px 16px 24px;
  background: var(--desk);
}

@media (max-width: 1099px) {
  .app {
    grid-template: "bar bar" "desk desk" "checks details" / minmax(0, 1fr) minmax(0, 1fr);
    height: auto;
  }

  .details { border-left: none }
}

@media (max-width: 639px) {
  .app { grid-template: "bar" "desk" "checks" "details" / minmax(0, 1fr) }
  .desk { padding-inline: 8px }
  .details { border-top: 1px solid var(--border) }
}
