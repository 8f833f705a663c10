label { display: flex; align-items: center; gap: 0.25rem; min-height: 0; color: var(--foreground); font-size: 0.75rem; font-weight: 400; line-height: 1.25rem; white-space: nowrap }
input { margin: 0; zoom: 0.8 }

/* This is lower than any row, so the grid never needs more room for having folded one. */
.folded { margin: 0.25rem 0 0; color: var(--muted-foreground); font-size: 0.8rem; line-height: 1.25rem }

@container (max-width: 34rem) {
  label { gap: 0.5rem; min-height: 2rem; font-size: 0.85rem }
  input { zoom: 1 }
}
