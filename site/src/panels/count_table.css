.sheet {
  flex: none;
  margin-top: 6px;
  padding: 14px 16px;
  border: 1px solid var(--border);
  border-radius: 10px;
  background: var(--background);
}

h2 { margin: 0 0 8px; font-size: 1rem }
.sheet :global(:is(td, th)) { height: 32px; padding: 2px 4px }
.sheet :global(th), .sheet :global(th *) { white-space: normal; line-height: 1.15 }

.tinted {
  display: inline-block;
  min-width: 32px;
  padding: 1px 8px;
  border-radius: 6px;
  background: color-mix(in srgb, var(--tone, var(--guess)) var(--depth), transparent);
  text-align: center;
  white-space: nowrap;
}

.problem { --depth: 12%; color: var(--tone); font-weight: 650 }
.absent { color: var(--muted-foreground); font-size: 0.88rem }
.sheet :global(th:last-child) { width: 72px }
