.result { grid-template-columns: minmax(0, 1fr) }
.totals { display: grid; grid-template-columns: repeat(auto-fit, minmax(min(100%, 24rem), 1fr)); gap: 0.9rem 2rem; align-items: start }

dl { display: flex; gap: 0.75rem min(3rem, 6cqw); margin: 0 }
dl > .volume { flex: 1 }
dt { color: var(--muted-foreground); font-size: 0.85rem; white-space: nowrap }
dd { margin: 0; font: 700 clamp(1.3rem, 5.5cqw, 2.3rem) / 1.1 var(--font-heading); white-space: nowrap }
dd.range { color: var(--muted-foreground); font: 0.82rem / 1.4 var(--font-sans); white-space: normal }
dd.range b { color: var(--foreground); font-weight: 600 }

.sheet { --row-background: var(--sheet) }
.sheet :global(th) { background: var(--sheet) }
.row-buttons { display: flex; gap: 0.5rem; justify-content: end }
.trees :global(tr):has(.is-open) { --row-background: var(--muted) }
