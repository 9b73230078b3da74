@import "stet/look";

@palette { color: #2563c9; gray: cool }

:root {
  --font-size: 14px;
  --radius: 8px;

  /* Each color means one thing, on the board and in the side panels alike. */
  --guess: light-dark(#2f74d0, #79aefc);
  --by-hand: light-dark(#8636d6, #c79bff);
  --trap: light-dark(#cf2430, #ff8189);
  --unreachable: light-dark(#b81f86, #ff8fd4);
  --skipped: light-dark(#0b7285, #66d9e8);
  --jump: light-dark(#b05f00, #ffb84d);
  --clear: light-dark(#14794a, #62d69c);

  --desk: light-dark(#e9edf4, #11151c);
  --paper: light-dark(#ffffff, #1f252f);
  --paper-shade: light-dark(#f3f5f9, #29313d);
  --pencil: light-dark(#aab3c2, #566275);
  --ink: light-dark(#222b3a, #e3e8f0);
}

/* A scroll bar that came with a press would shrink the mockup under the pointer. */
@media (max-width: 1099px) {
  html { scrollbar-gutter: stable }
}

.sidebar h2 {
  font-size: 0.85rem;
  font-weight: 650;
  letter-spacing: 0.05em;
  text-transform: uppercase;
  color: var(--muted-foreground);
}

.sidebar section { display: grid; gap: 10px; padding: 14px 16px; grid-template-columns: minmax(0, 1fr) }
.sidebar section + section { border-top: 1px solid var(--border) }
.sidebar section > header { display: flex; align-items: center; justify-content: space-between; gap: 8px }
.sidebar p, .sidebar h2, .sidebar h3 { margin: 0 }

[data-kind="trap"] { --tone: var(--trap) }
[data-kind="unreachable"] { --tone: var(--unreachable) }
[data-kind="skipped"] { --tone: var(--skipped) }
[data-kind="jump"] { --tone: var(--jump) }
[data-kind="clear"] { --tone: var(--clear) }

kbd:not(.shortcut) {
  display: inline-block;
  min-width: 22px;
  padding: 0 5px;
  border: 1px solid var(--pencil);
  border-bottom-width: 2px;
  border-radius: 5px;
  background: var(--paper);
  color: var(--ink);
  font: 600 0.86rem / 19px var(--font-sans);
  text-align: center;
}

/* A label that stands to the left of its field. */
.beside { display: grid; grid-template-columns: 62px minmax(0, 1fr); align-items: center; gap: 8px }
.beside > :is(input, select) { grid-column: 2; margin: 0; width: 100% }
