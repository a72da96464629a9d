.store { display: grid; gap: 1em }

h2 { margin: 0; font: 700 1.5em/1.2 var(--font-heading) }
h3 { margin: 0 0 0.2em; font: 600 1em var(--font-sans) }
p { margin: 0; color: var(--faded); font-size: inherit }

ul { display: grid; gap: 0.5em; margin: 0; padding: 0; list-style: none }
li { display: grid; grid-template-columns: 1fr auto; align-items: center; gap: 0.3em; margin: 0; padding: 0.5em 0.8em; border-radius: 10px; background: #36271e }
li p { grid-column: 1 / -1 }
strong, dd { font: 700 1.05em var(--font-heading) }
li .owned { border-color: transparent; box-shadow: none; color: var(--good) }

.fees { display: grid; grid-template-columns: repeat(5, 1fr); gap: 0; margin: 0 }
dt { color: var(--faded); font-size: 0.9em }
dd { margin: 0 }
.fees > :first-child dd { color: var(--gold) }

@media (max-height: 640px) {
  .store { gap: 0.6em 1.5em }
}

/* On a phone that's held sideways, the tools stand beside the rest. */
@media (max-height: 520px) and (orientation: landscape) {
  .store { grid-template-columns: 1fr 1fr; align-items: center }
  ul { grid-area: 1 / 2 / 4 }
}
