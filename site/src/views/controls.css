.controls {
  display: grid;
  grid-template-columns: 1fr minmax(0, 15rem) minmax(0, 10rem) 15rem;
  align-items: center;
  gap: 0.5rem 2rem;
  padding: 0.7rem 1.25rem 0.3rem;
}

label { gap: 0; color: var(--faded); font-size: 0.78rem }
input { width: 100% }

.go { font-size: 1.1rem }
.go[aria-disabled="true"] { opacity: 0.45 }

.tosses { display: grid; gap: 0.3rem; font: 700 1.05rem var(--font-heading) }
.pips { display: flex; gap: 5px }
.pip { width: 13px; height: 15px; border-radius: 2px 2px 7px 7px; background: var(--paper); transition: opacity 0.4s }
.spent { opacity: 0.15 }

.equipped { grid-template-columns: 1fr minmax(0, 15rem) minmax(0, 10rem) auto min(15rem, 24vw); column-gap: min(2rem, 2vw) }
.tools { display: grid; grid-auto-flow: column; gap: 0.3rem }
.tools button { min-height: 2.9rem; padding-inline: 0.6rem }
.tools .used { border: 1px dashed var(--leather); color: var(--faded); text-decoration: line-through }

@media (max-width: 720px) {
  .controls { grid-template-columns: 1fr 1fr; column-gap: 1rem; padding-inline: 10px }
  .go { padding-inline: 0.25rem; font-size: 1rem }
  label { order: 1 }
}

/* An upright phone has no height to spare, so the tools get a column of their own. */
@media (max-width: 720px) and (orientation: portrait), (max-width: 720px) and (min-height: 521px) {
  .equipped { grid-template-columns: minmax(0, 3fr) minmax(0, 4fr) auto; column-gap: 0.5rem }
  .equipped :is(.tosses, .go) { font-size: min(4.1vw, 1rem) }
  .equipped .pip { width: min(2.2vw, 13px) }
  .tools { grid-area: 1 / 3 / 3; grid-auto-flow: row; align-self: stretch }
  .tools button { height: auto; min-height: 0 }
}

@media (max-width: 720px) and (max-height: 780px) {
  .controls { row-gap: 0.2rem; padding-block: 0.25rem 0 }
}

/* On a phone that's held sideways, the controls stand beside the picture (style.css). */
@media (max-height: 520px) and (orientation: landscape) {
  .controls { grid-area: 3 / 2 / 6; grid-template-columns: minmax(0, 1fr); align-content: space-evenly; padding: 0 10px }
  .go { padding-inline: 0.25rem; font-size: 0.9rem }
  label { order: 0 }
}
