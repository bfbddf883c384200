.toolbar { display: flex; flex-wrap: wrap; gap: 0.4rem 0.6rem; align-items: center }
.history { display: flex }

@media print {
  .toolbar { display: none }
}
