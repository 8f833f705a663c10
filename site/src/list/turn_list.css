.turn-list { display: grid; gap: 0.5rem; padding: 0.6rem 0.9rem 0.75rem; border-radius: inherit; font-variant-numeric: tabular-nums }

.title { display: flex; align-items: center; gap: 0.6rem }
h2 { margin: 0 auto 0 0; font: 700 1.1rem var(--font-heading) }
h3 { margin: 0; font: 700 0.9rem/1.5rem var(--font-sans) }
p { margin: 0; color: var(--muted-foreground); font-size: 0.8rem }

.whole { display: flex; align-items: center; gap: 0.75rem; margin-bottom: 0.15rem }
.whole button { min-height: 1.5rem; font-size: 0.8rem }

ul { display: grid; grid-template-columns: repeat(auto-fill, minmax(4.7rem, 1fr)); gap: 0.3rem; margin: 0; padding: 0; list-style: none }
li { display: flex; height: 2rem; margin: 0; font-size: 0.85rem }
li button { display: grid; place-items: center; padding: 0; border-radius: 5px; color: inherit }
li .start { flex: 1 }
.draw { width: 1.75rem }
.drawn .draw { background: var(--farmer); color: white }
.drawn .draw :global(svg) { fill: white }

/* The three standings differ in outline and lettering, as well as in color. */
.turn-left, .turn-crossed, .turn-marked { border: 1px solid transparent; border-radius: 6px }
.turn-left { border-color: var(--farmer); background: color-mix(in srgb, var(--farmer) 14%, transparent) }
.turn-left .start { font-weight: 700 }
.turn-crossed, .turn-marked { color: var(--muted-foreground) }
.turn-crossed .start { text-decoration: line-through 2px }
.turn-marked { border: 1px dashed var(--muted-foreground) }
.turn-marked .start { font-style: italic }

.key { line-height: 1.4rem }
.key > span { display: inline-block; padding-inline: 0.3rem; line-height: 1.1rem }

@media (forced-colors: active) {
  .drawn .draw { forced-color-adjust: none; background: CanvasText; color: Canvas }
  .drawn .draw :global(svg) { fill: Canvas }
}
