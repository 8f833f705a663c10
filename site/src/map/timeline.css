.timeline { display: flex; align-items: center; gap: 0.75rem; padding: 0.6rem 0.75rem }
button { min-width: 8.25rem }
input { flex: 1; min-width: 0 }
b { width: 3.25rem; font: 700 1.2rem var(--font-heading); text-align: right }
