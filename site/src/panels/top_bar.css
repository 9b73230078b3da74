header {
  grid-area: bar;
  display: flex;
  align-items: center;
  gap: 10px;
  padding: 8px 16px;
  border-bottom: 1px solid var(--border);
}

h1 { margin: 0; font-size: 1.15rem; line-height: 1.15 }
p { margin: 0 }
.tools { display: flex; gap: 2px; margin-left: auto }

.logo {
  display: grid;
  flex: none;
  place-items: center;
  width: 32px;
  height: 32px;
  border-radius: 8px;
  font-size: 1.3rem;
  background: var(--primary);
  color: var(--primary-foreground);
}

@media (max-width: 899px) {
  p { display: none }
}
