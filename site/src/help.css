.rules { display: grid; grid-template-columns: repeat(auto-fit, minmax(15rem, 1fr)); gap: 1rem 2rem; margin: 1.25rem 0.25rem }
h2 { margin: 0 0 0.2rem; font-size: 1.15rem }
p { margin: 0; color: var(--muted-foreground) }
