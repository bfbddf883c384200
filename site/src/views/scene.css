figure { margin: 0 }
.tip { margin-top: 0.3rem; color: var(--muted-foreground); font-size: 0.8rem; text-align: center }
svg { display: block; width: 100%; border-radius: 10px; user-select: none }
figcaption { min-height: 1.5rem; margin-top: 0.2rem; text-align: center }
figcaption b { font-weight: 600; white-space: nowrap }

.top { color: var(--top-sight) }
.base { color: var(--base-sight) }

.triangle { fill: currentColor; opacity: 0.14 }
.doubt { fill: currentColor; opacity: 0.3 }
.line { fill: none; stroke: currentColor; stroke-width: 1.8 }
.eye-level { stroke: currentColor; stroke-width: 1.2; stroke-dasharray: 6 4 }
.ruler { fill: none; stroke: currentColor; stroke-width: 1.2 }

.label { transform: translate(var(--wide-x), var(--wide-y)); font-size: var(--wide-size) }

text {
  fill: currentColor;
  stroke: var(--sheet);
  stroke-width: 0.22em;
  stroke-opacity: 0.8;
  stroke-linejoin: round;
  paint-order: stroke;
  text-anchor: middle;
  dominant-baseline: central;
  font-weight: 600;
}

.height text { font-family: var(--font-heading); font-weight: 700 }

@container (max-width: 36rem) {
  .tip { font-size: 0.7rem }
  figcaption { font-size: 0.75rem }
  .label { transform: translate(var(--narrow-x), var(--narrow-y)); font-size: var(--narrow-size) }
  .line, .eye-level, .ruler { stroke-width: 3 }
}
