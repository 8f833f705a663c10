.page { max-width: 92rem; margin: auto; padding: 0.9rem 1.5rem }

header { display: flex; flex-wrap: wrap; align-items: center; gap: 0.5rem 1rem; margin-bottom: 0.8rem }
hgroup { margin-right: auto }
h1 { margin: 0; font-size: 1.9rem; line-height: 1.1 }
hgroup p { margin: 0; color: var(--muted-foreground) }

main {
  display: grid;
  grid-template: "map desk" auto "guide desk" 1fr / minmax(0, 5fr) minmax(0, 7fr);
  gap: 0.9rem 1.25rem;
  align-items: start;
}

/* A short grid leaves room for the rules beneath it. */
main.short { grid-template-areas: "map desk" "map guide" }

/* An open list moves the map down, so that it covers nothing. */
main:has(.list-panel) { grid-template: "list desk" auto "map desk" auto "guide desk" 1fr / minmax(0, 5fr) minmax(0, 7fr) }
main.short:has(.list-panel) { grid-template-areas: "list desk" "map desk" "map guide"; grid-template-rows: auto auto 1fr }

.panel { border: 1px solid var(--rule); border-radius: 14px; background: var(--sheet); box-shadow: 0 2px 10px #5b3a1c12 }
.map { grid-area: map; overflow: hidden }
.guide { grid-area: guide }
.list-panel { grid-area: list }
.desk { grid-area: desk; container-type: inline-size; padding: 0.75rem 1rem }

/* The browser would scroll to keep the topmost words still, and so move the rows when those change
   (steady.stet). */
.desk > :global(*) { overflow-anchor: none }

/* A tall grid is closed up to fit a laptop's 800 pixels, with three lines of remark above it and two
   of tracing below. These heights are kept together because they have to add up. */
@media (min-width: 76rem) and (max-height: 58rem) {
  main.tall :global(.remark) { min-height: 4rem }
  main.tall :global(.remark p) { font-size: 0.85rem }
  main.tall :global(.hours-grid) { --gate-height: 1.625rem; --reach-height: 1.875rem }
  main.tall :global(.hours) { margin-top: 0.2rem; line-height: 1.25rem }
  main.tall :global(.corner b) { line-height: inherit }
  main.tall :global(.name) { font-size: 0.85rem; line-height: 1 }
  main.tall :global(.share) { line-height: 1.3rem }
  main.tall :global(.flowing) { inset-block: 2px }
  main.tall :global(.gauge:has(+ .sent)) { font-size: 0.75rem }
  main.tall :global(.legend) { min-height: 2.2rem; margin-top: 0.25rem; font-size: 0.8rem }
}

/* A touch screen has larger words and buttons. The buttons keep their height, which comes out of the
   margins, and the header's words are a mouse's size, so that they stay on one line. */
@media (min-width: 76rem) and (max-height: 58rem) and (pointer: coarse) {
  .page { padding-top: 0.4rem }
  header { margin-bottom: 0.4rem }
  hgroup p, header :global(.segmented button) { font-size: 0.875rem }
}

@media (max-width: 62rem) {
  main, main.short { grid-template: "map" "desk" "guide" / minmax(0, 1fr); gap: 0.75rem }
  main:has(.list-panel), main.short:has(.list-panel) { grid-template: "map" "desk" "list" "guide" / minmax(0, 1fr) }
  .map { justify-self: center; width: 100%; max-width: 30rem }
}

@media (max-width: 40rem) {
  .page { padding: 0.75rem 0.4rem }
  header { gap: 0.4rem 0.25rem }
  h1 { font-size: 1.6rem }
  .desk { padding: 0.5rem 0.4rem }
}
