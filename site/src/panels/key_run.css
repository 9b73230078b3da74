.key-run { display: inline-flex; flex-wrap: wrap; gap: 4px 6px; vertical-align: middle }
.run { display: inline-flex; align-items: center; gap: 2px; font-size: 0.9rem; font-weight: 600; white-space: nowrap }
