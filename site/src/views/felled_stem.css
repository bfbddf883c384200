svg { display: block; width: 100%; overflow: visible }

text { fill: currentColor; font-size: 14px; text-anchor: middle }
text.number { fill: #3a2710; font: 700 20px var(--font-heading); dominant-baseline: central }
text.tick { fill: var(--muted-foreground); dominant-baseline: hanging }
text.minimum { fill: var(--primary-text); font-weight: 600; text-anchor: end }

path { fill: none }
path.minimum { stroke: light-dark(#2f6b45, #4f9e6c); stroke-width: 1.2; stroke-dasharray: 6 4 }
path.ticks { stroke: var(--muted-foreground) }

@container (max-width: 36rem) {
  text { font-size: 23px }
  text.number { font-size: 26px }
}
