header { display: grid; grid-template-columns: 1fr auto 1fr; align-items: center; gap: 0.1rem 0.5rem; padding: 0.5rem 1.25rem }

/* The notice of a failed save takes its room from the padding, so that it never moves the picture. */
.title { margin-block: -0.5rem }
h1 { margin: 0; color: var(--gold); font-size: 1.65rem; line-height: 1; white-space: nowrap }
h1 small { color: var(--paper); font-size: 0.6em; font-style: italic; font-weight: 400 }

dl { display: flex; justify-content: space-between; gap: 3vw; margin: 0 }
dt { color: var(--faded); font-size: 0.72rem }
dd { margin: 0; font: 700 1rem var(--font-heading) }
.fortune, .purse { color: var(--gold) }
.top-buttons { display: flex; justify-content: end }

@media (max-width: 900px) {
  header { grid-template-columns: 1fr auto; padding: 0.2rem 10px 0.4rem }
  h1 { font-size: 1.15rem }
  dl { grid-column: 1 / -1; order: 1 }
}

@media (max-width: 400px) {
  .in-season dd { font-size: 0.85rem }
}

@media (max-height: 520px) and (orientation: landscape) {
  header { grid-column: 1 / -1; grid-template-columns: auto 1fr auto; padding: 0 10px }
  h1 { font-size: 1rem }
  dl { grid-column: auto; order: 0; justify-content: center; line-height: 1.2 }
  dd { font-size: 0.85rem }
}
