/* A card's parts are stacked, and the six stand in a row with the desert's below them. The sizes of
   screen at the end of this file are wide, tall and short, and no screen is two of those. */
.cards {
  display: grid;
  grid-template-columns: repeat(6, minmax(0, 1fr));
  row-gap: 10px;
  padding: 0.75rem 6px 0;
  font-variant-numeric: tabular-nums;
}

.blanket {
  position: relative;
  display: grid;
  grid-template: "name" 1.1rem "count" 1rem "purity" 1.6rem "makeup" 0.9rem "worth" 1.1rem / minmax(0, 1fr);
  align-items: center;
  gap: 0;
  width: auto;
  margin: 0 4px;
  padding: 0.3rem 0.55rem;
  border-top: 4px solid var(--cloth);
  border-radius: 4px 4px 10px 10px;
  background: #2c201a;
  font-size: 0.78rem;
  text-align: left;
  white-space: nowrap;
  opacity: 1;
  transition: background-color 0.15s, box-shadow 0.15s, opacity 0.15s;
}

.blanket-1 { --cloth: #b8493c }
.blanket-2 { --cloth: #2f9490 }
.blanket-3 { --cloth: #5667c0 }
.blanket-4 { --cloth: #a24f8c }
.blanket-5 { --cloth: #569150 }
.blanket-6 { --cloth: #b06a33 }

.blanket:not(:has(.purity)) { opacity: 0.5 }
.blanket:enabled:hover { background: #3b2b21 }
.blanket[aria-pressed="true"] { background: var(--glow); box-shadow: 0 0 0 2px var(--paper) }

.name { grid-area: name; font-weight: 600 }
.count { grid-area: count; color: var(--faded); font-size: 0.72rem }
.purity { grid-area: purity; font: 700 min(4.2vw, 1.05rem)/1 var(--font-heading) }
.purity small { color: var(--faded); font: 0.7rem var(--font-sans) }
.worth { grid-area: worth; color: var(--gold) }
.blanket .worth { font-size: min(3.2vw, 0.75rem) }
.passes .purity { color: var(--good) }

.pass, .risk {
  position: absolute;
  inset: -11px 6px auto auto;
  padding: 2px 7px;
  border-radius: 1em;
  background: var(--good);
  color: var(--night);
  font: 700 0.68rem/1.1 var(--font-sans);
}

.risk { background: var(--caution) }

.makeup { grid-area: makeup; position: relative; display: flex; height: var(--bar-height, 8px) }
.share-gold { background: var(--gold) }
.share-pyrite { background: var(--pyrite) }
.share-dust { background: var(--dust) }
.mark { position: absolute; inset-block: -3px; width: 2px; background: white; box-shadow: 0 0 0 1px var(--night) }

.desert { grid-column: 1 / -1; order: 1; display: flex; justify-content: center; gap: 0.75rem; font-size: 0.82rem }
.desert .count { font-size: inherit }

.ledger { margin: 0; color: var(--faded); font-size: 0.78rem; font-variant-numeric: tabular-nums }

/* Wide: each card stands under its blanket, in columns that match rules/field.stet, and has room for
   its name and its count on one line. */
@media (width > 1180px) and (height > 520px) {
  .cards { grid-template-columns: minmax(0, 220fr) repeat(6, minmax(0, 150fr)) minmax(0, 80fr); padding-inline: 0 }
  .blanket { grid-template: "name count" 1.2rem "purity purity" 2rem "makeup makeup" 1rem "worth worth" 1.3rem / 1fr auto; padding-block: 0.45rem }
  .purity { font-size: min(1.7vw, 1.6rem) }
  .purity small, .blanket .worth { font-size: 0.78rem }
  .desert { grid-column: auto; order: 0; flex-direction: column; gap: 0; padding-inline: 1.25rem }
}

/* Tall: a large upright phone is too narrow for six of these cards, but has the height for two rows. */
@media (width <= 720px) and (height > 780px) {
  .cards { grid-template-columns: repeat(3, minmax(0, 1fr)) }
}

/* Short: any other phone has room for just one row, so the words get smaller. */
@media (width <= 720px) and (height <= 780px), (height <= 520px) {
  .cards { row-gap: 4px; padding: 0.6rem 2px 0 }
  .blanket {
    grid-template-rows: 0.85rem 0.8rem var(--purity-height, 1rem) 0.8rem var(--worth-height, 0.8rem);
    margin: 0 2px;
    padding: 3px 2px 3px 3px;
    font-size: min(2.9vw, 0.68rem);
    line-height: 1.1;
  }
  .blanket :is(.count, .worth), .purity small { font-size: min(2.7vw, 0.64rem); line-height: 1.1 }
  .purity { font-size: 0.8rem }
  .pass, .risk { inset: -13px 2px auto auto; padding: 1px 5px; font-size: 0.6rem }
  .desert { font-size: 0.7rem }

  /* On the narrowest of these cards, the purity and the worth take two lines each. A phone that's
     held sideways gets there sooner, since the controls stand beside the cards. */
  @media (width <= 560px), (width <= 760px) and (height <= 520px) {
    .blanket { --purity-height: 1.7rem; --worth-height: 1.5rem }
    .purity small { display: block }
    .blanket .worth { white-space: normal }
  }
}
