figure { position: relative; margin: 0 }
.tip { position: absolute; top: 0.6rem; left: 0.85rem; font-size: 0.8rem; opacity: 0.8; pointer-events: none }
svg { display: block; width: 100%; border-radius: 10px; user-select: none }
figcaption { min-height: 1.5rem; margin-top: 0.5rem; text-align: center }
figcaption b { font-weight: 600; white-space: nowrap }

.top { color: var(--top-sight) }
.base { color: var(--base-sight) }

.triangle { fill: currentColor; opacity: 0.14 }
.doubt { fill: currentColor; opacity: 0.3 }
.line { fill: none; stroke: currentColor; stroke-width: 1.8 }
.eye-level { stroke: currentColor; stroke-width: 1.2; stroke-dasharray: 6 4 }
.ruler { fill: none; stroke: currentColor; stroke-width: 1.2 }

text {
  fill: currentColor;
  stroke: var(--sheet);
  stroke-width: 0.22em;
  stroke-opacity: 0.8;
  stroke-linejoin: round;
  paint-order: stroke;
  font-size: 16px;
  font-weight: 600;
}

text.under { dominant-baseline: hanging }
text.height { font: 700 24px var(--font-heading) }

/* The drawing shrinks on a phone, so its words are made larger to stay readable. */
@container (max-width: 36rem) {
  .tip { top: 0.3rem; left: 0.5rem; font-size: 0.7rem }
  figcaption { font-size: 0.75rem }
  text { font-size: 24px }
  text.height { font-size: 28px }
  .line, .eye-level, .ruler { stroke-width: 3 }
}
