label { display: flex; align-items: center; gap: 0.25rem; min-height: 0; color: var(--foreground); font-size: 0.75rem; font-weight: 400; line-height: 1.25rem; white-space: nowrap }
input { margin: 0; zoom: 0.8 }
.folded { margin: 0; line-height: 1rem }

/* A laptop has no room for another line, so the switch shares the heading's last column. What's
   folded is named below the rows, in less room than one of them took. */
@container (width > 34rem) {
  .fold { grid-area: 1 / -2; align-self: center; justify-self: end }
  :global(.hours-grid):has(.folded) { position: relative; padding-bottom: 1.4rem }
  .folded { position: absolute; bottom: 0; left: 0 }
}

/* On a phone the two share a line above the heading. */
@container (max-width: 34rem) {
  :global(.hours-grid .line.hours):has(.fold) { grid-template-rows: auto auto; margin-top: 0 }
  .fold { grid-area: 1 / 1 / auto / -1; display: flex; align-items: center; justify-content: space-between; gap: 0.75rem }
  label { gap: 0.5rem; min-height: 2rem; font-size: 0.85rem }
  input { zoom: 1 }
}
