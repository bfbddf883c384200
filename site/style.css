@import "stet/look";

@palette { color: #2f6b45; gray: warm }

:root {
  --font-heading: "Iowan Old Style", "Palatino Linotype", Palatino, Georgia, "Liberation Serif", serif;
  --paper: light-dark(#f6f2e8, #171a17);
  --sheet: light-dark(#fffdf8, #20241f);
  --top-sight: light-dark(#b4480f, #ffa766);
  --base-sight: light-dark(#1c5fa8, #86bdf7);
}

body { background: var(--paper) }

main {
  display: grid;
  grid-template-columns: minmax(0, 1fr);
  gap: 1.25rem;
  max-width: 78rem;
  margin: 0 auto;
  padding: 1.1rem 1.5rem 3rem;
  counter-reset: step;
}

main > header {
  display: flex;
  flex-wrap: wrap;
  gap: 0.75rem 1.5rem;
  align-items: center;
  justify-content: space-between;
}

h1 { font-size: 2rem; line-height: 1.1 }

/* Each step of the work has its form on the left, and what comes of it on the right. */
main > section {
  display: grid;
  grid-template: "title result" auto "form result" 1fr / 20rem minmax(0, 1fr);
  gap: 0.9rem 2rem;
  padding: 1.25rem;
  border: 1px solid var(--border);
  border-radius: 14px;
  background: var(--sheet);
}

/* The tally has no form. */
main > section.full { grid-template: "title" "result" / minmax(0, 1fr) }

h2 { grid-area: title; display: flex; gap: 0.6rem; align-items: center; font: 700 1.45rem var(--font-heading); scroll-margin-top: 1rem }

h2::before {
  counter-increment: step;
  content: counter(step);
  display: grid;
  place-items: center;
  width: 1.7rem;
  height: 1.7rem;
  border-radius: 50%;
  background: var(--primary);
  color: var(--primary-foreground);
  font: 600 0.9rem var(--font-sans);
}

.form { grid-area: form; display: grid; gap: 0.95rem; align-content: start }
.result { grid-area: result; display: grid; gap: 0.9rem; align-content: start; container-type: inline-size }

.field { display: grid; grid-template-columns: 1fr 6.75rem; gap: 0 0.5rem; align-items: center }
.field > label { font-weight: 600 }
.field > small { color: var(--muted-foreground); font-size: 0.78rem }
.field > small.danger { color: var(--destructive) }
.field > .input { grid-area: 1 / 2 / 3 }
.field > .input input { min-width: 0; text-align: end; font-variant-numeric: tabular-nums }
.field > :nth-child(n + 4) { grid-column: 1 / -1; width: 100%; margin-top: 0.35rem }
.field.wide { grid-template-columns: minmax(0, 1fr) }
.field.wide > small { margin-bottom: 0.35rem }
.field .segmented > button { flex: 1 }
label[for="entry-top"] { color: var(--top-sight) }
label[for="entry-base"] { color: var(--base-sight) }

/* A piece of the stem has the same color wherever it's drawn. */
.piece { fill: var(--wood); stroke: light-dark(#5b3d1e, #241a0e); stroke-width: 0.7; stroke-linejoin: round }
.piece.stump { --wood: light-dark(#6b4a2b, #8a6540) }
.piece.log { --wood: #e5b469 }
.piece.trim { --wood: #c8372d; stroke: var(--wood) }
.piece.top { --wood: #a39b88 }

@media (max-width: 56rem) {
  main { padding: 1rem 0.6rem 2rem }
  h1 { font-size: 1.6rem }

  main > section {
    grid-template: "title" "form" "result" / minmax(0, 1fr);
    padding: 0.9rem;
  }

  /* The tree is the first thing that a phone shows. */
  main > section:first-of-type { grid-template-areas: "title" "result" "form" }
}
