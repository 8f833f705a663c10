.hours-grid {
  --gate-height: 2.9rem;
  --reach-height: 2.6rem;
  --head-width: 7rem;
  --tail-width: 9.75rem;
  --rule-spread: 0.5px;
  font-variant-numeric: tabular-nums;
  user-select: none;
  -webkit-user-select: none;
}

/* :where lets a phone's heights, below, override these. */
:global(:where(.crowded)) .hours-grid { --gate-height: 2.05rem; --reach-height: 2rem }

.hours-grid :global(.line) {
  display: grid;
  grid-template: 100% / var(--head-width) repeat(var(--hours), minmax(0, 1fr)) var(--tail-width);
}

.hours-grid :global(.cell) { position: relative; box-shadow: 0 0 0 var(--rule-spread) var(--rule), inset 0 0 0 0.5px var(--rule) }
.hours-grid :global(.early) { background-image: repeating-linear-gradient(135deg, var(--rule) 0 1.5px, transparent 1.5px 6px) }

.hours { align-items: end; margin-top: 0.6rem; color: var(--muted-foreground); font-size: 0.8rem; line-height: 1.5rem }
.corner { display: flex; align-items: baseline; justify-content: space-between; padding-right: 0.5rem }
.corner b { color: var(--foreground); font: 700 1rem/1.5rem var(--font-heading) }
.hour { border-radius: 6px 6px 0 0; font-weight: 600; text-align: center; cursor: pointer }
.hour.now { background: var(--water); color: var(--foreground) }
small { color: inherit; font-size: 0.7rem; font-weight: 400 }
.tail { grid-area: 1 / -2; justify-self: start; padding-left: 0.75rem }
.hours:first-child .tail { justify-self: stretch; text-align: end; white-space: nowrap }

/* The look gives no ring to a group, and this one has the focus once the focused row is folded. */
[role="rowgroup"]:focus-visible { outline: 2px solid var(--ring) }

.hours-grid :global(.traced::after) {
  content: "";
  position: absolute;
  inset: -1px;
  z-index: 1;
  border: 2px solid var(--foreground);
  border-radius: 5px;
  pointer-events: none;
}

@container (max-width: 46rem) {
  :global(.crowded) .hour small { display: none }
}

@container (max-width: 38rem) {
  .hour small { display: none }
}

@container (max-width: 34rem) {
  .hours-grid { --head-width: 4.3rem; --tail-width: 1.4rem; --gate-height: 2.4rem; --reach-height: 2.3rem; font-size: 0.8rem }
  .tail, .corner small { display: none }
}

/* What's in a cell inherits this opt-out, so each part of it has to name the theme's colors too. */
@media (forced-colors: active) {
  .hours-grid { --rule: GrayText; --rule-spread: 1px; --foreground: CanvasText; --ring: Highlight; color: CanvasText }
  .hours-grid :global(.cell) { forced-color-adjust: none }
  .hours-grid :global(.traced::after) { inset: -2px; border-width: 4px }
  .hour.now { forced-color-adjust: none; background: Highlight; color: HighlightText }
}
