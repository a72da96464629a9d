/* The columns match rules/field.stet, which puts each card under its blanket. */
.cards {
  display: grid;
  grid-template-columns: minmax(0, 220fr) repeat(6, minmax(0, 150fr)) minmax(0, 80fr);
  padding-top: 0.75rem;
  font-variant-numeric: tabular-nums;
}

.blanket {
  position: relative;
  display: grid;
  grid-template: "name count" 1.2rem "purity purity" 2rem "makeup makeup" 1rem "worth worth" 1.3rem / 1fr auto;
  align-items: center;
  gap: 0;
  width: auto;
  margin: 0 4px;
  padding: 0.45rem 0.55rem;
  border-top: 4px solid var(--cloth);
  border-radius: 4px 4px 10px 10px;
  background: #2c201a;
  font-size: 0.78rem;
  text-align: left;
  white-space: nowrap;
  opacity: 1;
  transition: background-color 0.15s, box-shadow 0.15s, opacity 0.15s;
}

.blanket-1 { --cloth: #b8493c }
.blanket-2 { --cloth: #2f9490 }
.blanket-3 { --cloth: #5667c0 }
.blanket-4 { --cloth: #a24f8c }
.blanket-5 { --cloth: #569150 }
.blanket-6 { --cloth: #b06a33 }

.blanket:not(:has(.purity)) { opacity: 0.5 }
.blanket:enabled:hover { background: #3b2b21 }
.blanket[aria-pressed="true"] { background: var(--glow); box-shadow: 0 0 0 2px var(--paper) }

.name { grid-area: name; font-weight: 600 }
.count { grid-area: count; color: var(--faded); font-size: 0.72rem }
.purity { grid-area: purity; font: 700 min(1.7vw, 1.6rem)/1 var(--font-heading) }
.purity small { color: var(--faded); font: 0.78rem var(--font-sans) }
.worth { grid-area: worth; color: var(--gold) }
.passes .purity { color: var(--good) }

.pass, .risk {
  position: absolute;
  inset: -11px 6px auto auto;
  padding: 2px 7px;
  border-radius: 1em;
  background: var(--good);
  color: var(--night);
  font: 700 0.68rem/1.1 var(--font-sans);
}

.risk { background: var(--caution) }

.makeup { grid-area: makeup; position: relative; display: flex; height: var(--bar-height, 8px) }
.share-gold { background: var(--gold) }
.share-pyrite { background: var(--pyrite) }
.share-dust { background: var(--dust) }
.mark { position: absolute; inset-block: -3px; width: 2px; background: white; box-shadow: 0 0 0 1px var(--night) }

.desert { display: flex; flex-direction: column; justify-content: center; padding: 0 1.25rem; font-size: 0.82rem }
.desert .count { font-size: inherit }

.ledger { margin: 0; color: var(--faded); font-size: 0.78rem; font-variant-numeric: tabular-nums }

@media (max-width: 1180px) {
  .cards { grid-template-columns: repeat(6, minmax(0, 1fr)); row-gap: 10px; padding-inline: 6px }
  .blanket { grid-template: "name name" 1.1rem "count count" 1rem "purity purity" 1.6rem "makeup makeup" 0.9rem "worth worth" 1.1rem / 1fr auto; padding-block: 0.3rem }
  .purity { font-size: min(4.2vw, 1.05rem) }
  .purity small { font-size: 0.7rem }
  .blanket .worth { font-size: min(3.2vw, 0.75rem) }
  .desert { grid-column: 1 / -1; order: 1; flex-direction: row; gap: 0.75rem; padding: 0 }
}

@media (max-width: 720px) {
  .cards { grid-template-columns: repeat(3, minmax(0, 1fr)) }
}

/* A short screen has room for just one row of cards, so their words get smaller and may wrap. */
@media (max-width: 720px) and (max-height: 780px), (max-height: 520px) {
  .cards { grid-template-columns: repeat(6, minmax(0, 1fr)); row-gap: 4px; padding: 0.6rem 2px 0 }
  .blanket {
    grid-template: "name" 0.85rem "count" 0.8rem "purity" 1rem "makeup" 0.8rem "worth" 0.8rem / minmax(0, 1fr);
    margin: 0 2px;
    padding: 3px 2px 3px 3px;
    font-size: min(2.9vw, 0.68rem);
    line-height: 1.1;
  }
  .blanket :is(.count, .worth), .purity small { font-size: min(2.7vw, 0.64rem); line-height: 1.1 }
  .purity { font-size: 0.8rem }
  .pass, .risk { inset: -13px 2px auto auto; padding: 1px 5px; font-size: 0.6rem }
  .desert { grid-column: 1 / -1; order: 1; flex-direction: row; gap: 0.75rem; font-size: 0.7rem }
}

@media (max-width: 760px) and (max-height: 520px), (max-width: 560px) and (max-height: 780px) {
  .blanket { grid-template-rows: 0.85rem 0.8rem 1.7rem 0.8rem 1.5rem }
  .purity small { display: block }
  .blanket .worth { white-space: normal }
}
