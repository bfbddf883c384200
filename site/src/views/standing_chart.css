figure { display: grid; gap: 0.35rem; margin: 0; padding-top: 0.9rem; border-top: 1px solid var(--border) }
h3 { font-size: 1rem }
svg { width: 100%; max-width: 26rem; margin-top: 0.3rem; overflow: visible }

rect { fill: var(--primary-text); opacity: 0.13 }
line { stroke: var(--border) }
polyline { fill: none; stroke: var(--primary-text); stroke-width: 2; stroke-linejoin: round }
circle { fill: #e2521d; stroke: var(--sheet); stroke-width: 1.5 }

text { fill: var(--muted-foreground); font-size: 11px }
text.here { fill: currentColor; stroke: var(--sheet); stroke-width: 3; paint-order: stroke; font-size: 12px; font-weight: 600; text-anchor: middle }
