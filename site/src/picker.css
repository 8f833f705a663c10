.numbers { display: flex; align-items: center }
b { min-width: 4.25rem; font: 700 1.1rem var(--font-heading); text-align: center }
.solved { color: light-dark(var(--met), #7fd394) }
