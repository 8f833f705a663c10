.toolbar { display: flex; flex-wrap: wrap; align-items: center; gap: 0.4rem 0.75rem; margin-bottom: 0.5rem }
.history { display: flex }
.tally { display: flex; gap: 0.9rem; margin: 0 0 0 auto; color: var(--muted-foreground); font-size: 0.85rem }
.danger { font-weight: 700 }
