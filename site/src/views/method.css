footer { display: grid; grid-template-columns: repeat(auto-fit, minmax(15rem, 1fr)); gap: 1rem 2rem; padding: 0.25rem 1.25rem }
h3 { margin-bottom: 0.25rem; font: 700 1.05rem var(--font-heading) }
p { color: var(--muted-foreground); font-size: 0.85rem; line-height: 1.5 }
