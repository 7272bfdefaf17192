.lot { display: flex; align-items: center; gap: 0.75rem }
.seller { flex: 1 }
.lot .input { flex: none; width: 6rem; padding-inline-end: 0.5rem }
.lot input { min-width: 0; text-align: end }
.held { width: 5.5rem; font-size: 0.85rem }
.ended ul { margin: 0 }

@media (max-width: 520px) {
  .lot { flex-wrap: wrap; row-gap: 0.25rem }
  .seller { flex-basis: 100% }
}
