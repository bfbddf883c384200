dl { display: flex; flex-wrap: wrap; gap: 0.5rem 0; margin: 0 }
dl > div { position: relative; flex: 1 0 auto; margin-left: 1.7rem; padding-left: 0.55rem; border-left: 6px solid var(--wood, currentColor) }
dl > div:first-child { margin-left: 0 }
dt { color: var(--muted-foreground); font-size: 0.8rem }
dd { margin: 0; font: 700 1.2rem var(--font-heading) }

/* The signs between the parts make the row read as a sum. */
dl > div + div::before { content: "+"; position: absolute; top: 0.45rem; left: -1.6rem; font-size: 1.2rem }
dl > div.sum::before { content: "=" }

.logs { --row-background: var(--sheet) }
.logs :global(th) { background: var(--sheet) }

/* A phone has no room for each log's place, which the drawing shows anyway. */
@container (max-width: 30rem) {
  .logs :global(:is(th, td)) { padding-inline: 0.2rem; font-size: 0.8rem }
  .logs :global(:is(th, td):nth-child(3)) { display: none }
}
