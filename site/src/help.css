.rules { display: grid; grid-template-columns: repeat(auto-fit, minmax(max(14rem, 40%), 1fr)); gap: 0.7rem 1.5rem; margin: 0 0.25rem; font-size: 0.85rem }
h2 { margin: 0 0 0.2rem; font: 700 1.1rem var(--font-heading) }
p { margin: 0; color: var(--muted-foreground) }
