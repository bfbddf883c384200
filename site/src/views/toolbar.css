.toolbar { display: flex; flex-wrap: wrap; gap: 0.4rem 1rem; align-items: center }
.history { display: flex }

@media print {
  .toolbar { display: none }
}
