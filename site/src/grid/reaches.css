.reach { height: var(--reach-height) }

.which { display: flex; align-items: center; gap: 0.4rem; padding-right: 0.5rem }
.which b { width: 0.9rem }
.width { flex: 1; border-block: 1.5px solid #a48c64; box-sizing: content-box; background: var(--water) }
.capacity { min-width: 1.7rem; font-weight: 600; text-align: center }

/* What's sent stands below the gauge, which flattens to make room for it. */
.cell { display: flex; flex-direction: column; align-items: center; justify-content: center; padding-block: 1px; cursor: pointer }
.gauge { min-height: 0 }
.layers { position: absolute; inset: 0; display: flex; flex-direction: column-reverse; opacity: 0.4 }
.layers div { background: var(--farmer) }
.load { position: relative; font-size: 0.85rem }
.sent { position: relative; color: inherit; font-size: 0.75rem; font-weight: 700; line-height: 0.7rem }

.clash { background: var(--spill); color: white; font-weight: 700 }
.clash .layers { display: none }
.clash .load::after, .clash .sent::after { content: "!" }

.served { display: flex; flex-wrap: wrap; align-content: center; gap: 2px; padding-left: 0.75rem }
.served i { width: 10px; height: 10px; border-radius: 50%; background: var(--farmer) }

/* In a narrow cell, a smaller gauge leaves most of a spill's red showing. */
@container (max-width: 46rem) {
  .gauge:has(+ .sent) { width: 1.15rem; font-size: 0.75rem }
}

@container (max-width: 38rem) {
  :global(.crowded) .clash :is(.load, .sent) { font-size: 0.7rem; letter-spacing: -0.04em }
}

@container (max-width: 34rem) {
  .which { padding-right: 0.2rem }
  .capacity { min-width: 1.25rem }
  .served { gap: 1px; padding-left: 4px }
  .served i { width: 5px; height: 5px }
}

@media (forced-colors: active) {
  .layers { display: none }
  .clash { background: Highlight; color: HighlightText }
  .served i { forced-color-adjust: none; box-shadow: 0 0 0 0.5px CanvasText }
}
