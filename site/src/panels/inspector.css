.tools { display: flex }
.setting { display: grid; gap: 4px; font-weight: 500; overflow-wrap: anywhere }
.segmented { display: flex; width: 100% }
.segmented button { flex: 1 }
strong { color: var(--unreachable) }
