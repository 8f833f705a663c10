.page { max-width: 92rem; min-height: 100dvh; margin: auto; padding: 0.9rem 1.5rem }

header { display: flex; flex-wrap: wrap; align-items: center; gap: 0.5rem 1rem; margin-bottom: 0.8rem }
hgroup { margin-right: auto }
h1 { margin: 0; font-size: 1.9rem; line-height: 1.1 }
hgroup p { margin: 0; color: var(--muted-foreground) }

main {
  display: grid;
  grid-template: "map desk" auto "guide desk" 1fr / minmax(0, 5fr) minmax(0, 7fr);
  gap: 0.9rem 1.25rem;
  align-items: start;
}

/* A short grid leaves room for the rules beneath it. */
main.short { grid-template-areas: "map desk" "map guide" }

.panel { border: 1px solid var(--rule); border-radius: 14px; background: var(--sheet); box-shadow: 0 2px 10px #5b3a1c12 }
.map { grid-area: map; overflow: hidden }
.guide { grid-area: guide }
.desk { grid-area: desk; container-type: inline-size; padding: 0.75rem 1rem }

@media (max-width: 62rem) {
  main, main.short { grid-template: "map" "desk" "guide" / minmax(0, 1fr); gap: 0.75rem }
  .map { justify-self: center; width: 100%; max-width: 30rem }
}

@media (max-width: 40rem) {
  .page { padding: 0.75rem 0.4rem }
  header { gap: 0.4rem 0.25rem }
  h1 { font-size: 1.6rem }
  .desk { padding: 0.5rem 0.4rem }
}
