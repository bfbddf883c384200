.handle { cursor: ns-resize }
.eye { cursor: move }
.top { color: var(--top-sight) }
.base { color: var(--base-sight) }

/* A finger needs a larger target than the ring that's drawn. */
.reach { fill: transparent }
.ring { fill: var(--sheet); fill-opacity: 0.55; stroke: currentColor; stroke-width: 2.5; transition: stroke-width 0.15s; pointer-events: none }
.eye .ring { fill-opacity: 0; stroke-width: 1.3; stroke-dasharray: 3 4; stroke-opacity: 0.6 }
.handle:hover .ring, .handle.held .ring { stroke-width: 4 }

@media print {
  .ring { display: none }
}
