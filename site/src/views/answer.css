/* The figures and a refusal take the same room, so that the drawing doesn't jump between them. */
.answer { display: grid; gap: 0.5rem; min-height: 5rem }

dl { display: grid; grid-template-columns: repeat(3, 1fr); gap: 0.75rem; margin: 0 }
dt { color: var(--muted-foreground); font-size: 0.85rem }
dd { margin: 0; font: 700 clamp(1.3rem, 5.5cqw, 2.3rem) / 1.1 var(--font-heading); white-space: nowrap }
dd.doubt { color: var(--muted-foreground); font: 0.82rem / 1.4 var(--font-sans); white-space: normal }
dd.doubt b { color: var(--foreground); font-weight: 600; white-space: nowrap }

@container (max-width: 36rem) {
  dd.doubt { font-size: 0.75rem }
  dd.doubt b { display: block }
}

.alert { display: flex; flex-wrap: wrap; gap: 0.5rem 1rem; align-items: center }
.alert p { flex: 1 1 18rem }
