.numbers { display: flex; align-items: center }
b { min-width: 4.25rem; font: 700 1.1rem var(--font-heading); text-align: center }
.solved { color: light-dark(var(--met), #7fd394) }

/* On a phone, the counts stand below the names, where even four digits have room. */
@media (max-width: 40rem) {
  .segmented:has(.badge) { display: grid; grid-template-columns: repeat(4, 1fr); width: 100% }
  .segmented:has(.badge) button { flex-direction: column; justify-content: start; gap: 2px; padding: 0.25rem }
}
