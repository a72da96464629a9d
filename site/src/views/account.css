.account { display: grid; grid-template-columns: minmax(0, 1fr); gap: 0.6em 1.5em }

h2 { margin: 0; font: 700 1.5em/1.2 var(--font-heading) }
.sum { display: flex; align-items: baseline; justify-content: space-between; margin: 0; font-size: inherit }
strong { color: var(--gold); font: 700 1.2em var(--font-heading) }

.days > :global(div) { margin-inline: 0; padding-inline: 0 }
.days :global(:is(th, td, tr, table, div)) { background: none; font-size: inherit }
.days :global(:is(th, td)) { height: auto; padding: 0.5em; white-space: normal }

/* On a phone that's held sideways, the days stand beside the rest. */
@media (max-height: 520px) and (orientation: landscape) {
  .account { grid-template-columns: 2fr minmax(0, 3fr); align-items: center }
  .days { grid-area: 1 / 2 / 5 }
}
