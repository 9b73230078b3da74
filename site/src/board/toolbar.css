.toolbar { --gap: 8px }

.legend {
  display: flex;
  flex-wrap: wrap;
  justify-content: center;
  gap: 4px 16px;
  margin: 0;
  padding: 0;
  font-size: 0.88rem;
  color: var(--muted-foreground);
}

.legend li { display: flex; align-items: center; gap: 6px; margin: 0 }
.line { width: 18px; border-top: 2px solid var(--guess) }
.by-hand { border-top: 3px solid var(--by-hand) }
.backward { border-top: 3px solid var(--jump) }
.passing { border-top-style: dashed }

.badge-sample {
  width: 18px;
  border-radius: 50%;
  background: var(--guess);
  color: var(--paper);
  font-size: 11px;
  font-weight: 700;
  line-height: 18px;
  text-align: center;
}
