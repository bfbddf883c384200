#verdict { line-height: 1.55 }
#verdict b { white-space: nowrap }

ul { display: grid; grid-template-columns: repeat(3, minmax(0, 1fr)); gap: 0.6rem; margin: 0; padding: 0; list-style: none }

li {
  display: grid;
  grid-template-columns: 1fr auto;
  gap: 0.3rem 0.5rem;
  align-content: start;
  margin: 0;
  padding: 1rem 0.85rem;
  border: 1px solid var(--border);
  border-radius: 10px;
  font-size: 0.85rem;
}

li.as-read { border-color: var(--primary); box-shadow: 0 0 0 1px var(--primary); background: var(--paper) }

li > * { margin: 0 }

h3 { grid-column: 1 / -1; display: flex; flex-wrap: wrap; gap: 0 0.75rem; font: 600 0.8rem var(--font-sans) }
.top { color: var(--top-sight) }
.base { color: var(--base-sight) }

svg { grid-column: 1 / -1; width: 100%; margin: 0.25rem 0 }
.volume { grid-column: 1 / -1 }
.volume b { font: 700 1.2rem var(--font-heading); white-space: nowrap }

@container (max-width: 36rem) {
  ul { gap: 0.3rem }
  li { grid-template-columns: minmax(0, 1fr); gap: 0; padding: 0.45rem; font-size: 0.75rem }
  h3 { flex-direction: column; font-size: 0.75rem }
  .volume b { display: block; font-size: 1.05rem }
}
