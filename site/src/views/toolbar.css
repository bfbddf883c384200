.toolbar { display: flex; flex-wrap: wrap; gap: 0.4rem 0.6rem; align-items: center }
.history { display: flex }

/* A touch screen's buttons are larger, and three of them would be wider than a small phone. */
@media (pointer: coarse) and (max-width: 25rem) {
  .segmented > button { padding-inline: 0.5rem; font-size: min(1rem, 4vw) }
}

@media print {
  .toolbar { display: none }
}
