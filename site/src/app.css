.app {
  display: grid;
  grid-template: "bar bar bar" auto "checks desk details" minmax(0, 1fr) / 288px minmax(0, 1fr) 288px;
  height: 100dvh;
  outline: none;
}

.checks { grid-area: checks; border-right: 1px solid var(--border) }
.details { grid-area: details; border-left: 1px solid var(--border) }
.checks, .details, .desk { overflow-y: auto; position: relative }

.desk { grid-area: desk; background: var(--desk) }
.stage { display: flex; flex-direction: column; gap: 10px; padding: 12px 16px }
.counts { padding: 0 16px 16px }

/* In a narrow window the page scrolls as one, and the long table comes last. */
@media (max-width: 1099px) {
  .app {
    grid-template: "bar bar" "stage stage" "checks details" "counts counts" / minmax(0, 1fr) minmax(0, 1fr);
    height: auto;
    align-content: start;
  }

  .app.held { min-height: var(--held-height); overflow-anchor: none }

  .desk { display: contents }
  .stage { grid-area: stage; background: var(--desk); overflow-x: clip }
  .counts { grid-area: counts; padding-top: 10px; background: var(--desk) }
  .details { border-left: none }
}

@media (max-width: 639px) {
  .app { grid-template: "bar" "stage" "checks" "details" "counts" / minmax(0, 1fr) }
  .stage, .counts { padding-inline: 8px }
  .details { border-top: 1px solid var(--border) }
}
