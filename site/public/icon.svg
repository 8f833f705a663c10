<svg xmlns="http://www.w3.org/2000/svg" viewBox="0 0 32 32">
  <rect width="32" height="32" rx="7" fill="#f0dfb8"/>
  <path d="M9 17h14v15H9z" fill="#5fb8d6"/>
  <path d="M9 6h14v11H9z" fill="#94602f"/>
  <path d="M8 27V6h16v21" fill="none" stroke="#5b3a1c" stroke-width="3" stroke-linejoin="round"/>
</svg>
