.gate { height: var(--gate-height) }

.who { display: flex; align-items: center; justify-content: space-between; padding-right: 0.5rem }
.name { display: grid; font-weight: 600; line-height: 1.1 }
.name small { color: var(--muted-foreground); font-size: 0.7rem; font-weight: 400; letter-spacing: 0.08em }

.share {
  min-width: 1.7rem;
  border-radius: 6px;
  background: var(--farmer);
  color: white;
  line-height: 1.5rem;
  text-align: center;
}

.cell { cursor: crosshair; touch-action: pan-y pinch-zoom }
.cell.early { cursor: not-allowed }
.cell.stroked { background: color-mix(in srgb, var(--farmer) 35%, transparent) }
.cell.stroked.uneven { background: repeating-linear-gradient(45deg, #c62f2255 0 4px, #c62f2218 4px 8px) }

.flowing {
  position: absolute;
  inset: 4px 0 4px -1px;
  display: grid;
  place-items: center;
  background: var(--farmer);
  color: white;
  font-weight: 700;
  cursor: grab;
}

.first { left: 2px; border-start-start-radius: 9px; border-end-start-radius: 9px }
.last { right: 2px; border-start-end-radius: 9px; border-end-end-radius: 9px }

/* These are the handles that stretch a turn. */
.first::before, .last::after {
  --handle: #fff8;
  content: "";
  position: absolute;
  inset-block: 0;
  width: 35%;
  background: linear-gradient(var(--handle), var(--handle)) center / 2px 40% no-repeat;
  cursor: ew-resize;
}

.first::before { left: 0 }
.last::after { right: 0 }

/* These two share the row's last column, one at each end. */
.notes, .sum { grid-area: 1 / -2 }
.notes { display: flex; align-items: center; justify-self: start; gap: 0.25rem; padding-left: 0.3rem; font-size: 0.75rem; white-space: nowrap }
.count { width: 3.1rem; height: 1.5rem; min-height: 0; padding: 0; font-size: inherit }
.count[aria-expanded="true"] { box-shadow: inset 0 0 0 2px var(--farmer) }
.count.none-left { background: var(--spill); color: white; font-weight: 700 }
.amounts { padding-inline: 0.2rem; border-radius: 5px; background: color-mix(in srgb, var(--farmer) 18%, transparent); line-height: 1.25rem }

/* The column's heading says this, where there's room for one. */
.where { display: none; color: var(--muted-foreground); font-size: inherit }

.sum { display: flex; justify-self: end; align-items: center; color: var(--muted-foreground); font-size: 0.8rem; white-space: nowrap }

/* The look's buttons are larger on a touch screen, and would reach into the next row and crowd the
   amounts. They also shrink as they're pressed, which loses a press at the very edge. */
.sum button { max-width: 2rem; height: min(2.25rem, var(--gate-height)); min-height: 0; scale: none }

.mark { position: absolute; inset: 0; display: grid; place-items: center; color: var(--muted-foreground) }
.mark-open { color: var(--foreground) }

/* A mark under a turn moves to the corner, where it can still be checked against the turn. */
.flowing + .mark { inset: 4px 3px auto auto; color: white; scale: 0.65; transform-origin: top right }

.hinted { background: color-mix(in srgb, var(--brass) 22%, transparent); color: light-dark(#8a6410, var(--brass)) }
.hinted.mark-open { background: color-mix(in srgb, var(--brass) 55%, transparent); color: var(--foreground) }

@container (max-width: 46rem) {
  .first::before, .last::after { background: none }
}

@container (max-width: 34rem) {
  /* There's no room beside the hours, so the count has a line of its own below them. */
  :global(.hours-grid) .line.gate { grid-template-rows: var(--gate-height) 2rem; height: auto }
  .notes { grid-area: 2 / 1 / auto / -1; align-self: start; gap: 0.4rem; padding: 1px 0 0 }
  .count { width: calc(var(--head-width) - 0.2rem); border-left: 3px solid var(--farmer) }
  .where { display: inline }

  .who { padding-right: 0.2rem }
  .name { min-width: 0 }
  .name small { font-size: 0.6rem; letter-spacing: -0.03em }
  .share { min-width: 1.25rem }
  .sum span { display: none }
  .sum button { width: 1.4rem; min-width: 0 }
}

@media (forced-colors: active) {
  .flowing { background: CanvasText; color: Canvas }
  .first::before, .last::after { --handle: Canvas }
  .cell.stroked { background: none; outline: 2px solid Highlight; outline-offset: -4px }
  .cell.stroked.uneven { background: repeating-linear-gradient(45deg, Highlight 0 3px, transparent 3px 8px) }
  .mark, .hinted, .hinted.mark-open { background: none; color: CanvasText }
  .flowing + .mark { color: Canvas }
  .hinted { outline: 2px dotted CanvasText; outline-offset: -4px }
  .hinted.mark-open { outline-style: dashed }
  .count[aria-expanded="true"] { border: 2px solid Highlight }
  .count.none-left { forced-color-adjust: none; background: Highlight; color: HighlightText }

  /* These colors say who's who, here and in the dots beside each reach. */
  .share { forced-color-adjust: none }
}
