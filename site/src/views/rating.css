.stars { display: inline-flex; gap: 0.1em; color: #8f7b62; line-height: 1 }
.lit { color: #b97a00 }
.lit :global(svg) { fill: var(--gold) }
