.toolbar { display: flex; flex-wrap: wrap; align-items: center; gap: 0.4rem 0.75rem; margin-bottom: 0.5rem }
.history { display: flex }

/* Its width is fixed, so that it doesn't change lines and move the grid mid-turn (steady.stet). */
.tally { display: flex; justify-content: end; gap: 0.9rem; width: 11rem; margin: 0 0 0 auto; color: var(--muted-foreground); font-size: 0.85rem; white-space: nowrap }
.danger { font-weight: 700 }
