@import "stet/look";

@palette { color: #e0a526; gray: warm }

:root {
  --night: #1a120e;
  --glow: #43301f;
  --leather: #8a6a44;
  --paper: #f6e9cf;
  --ink: #38261a;
  --faded: #bfa98e;
  --good: #8fe09a;
  --caution: #ff8a4c;
  --gold: #ffc933;
  --pyrite: #a9b584;
  --dust: #b9805f;
  --font-heading: Rockwell, "Roboto Slab", "Bookman Old Style", Charter, "DejaVu Serif", serif;
  --font-sans: "Avenir Next", "Segoe UI", Roboto, "Liberation Sans", sans-serif;
}

body, .game { background: var(--night); color: var(--paper) }
dialog { background: #261b15; color: var(--paper) }
dialog h2 { font: 700 1.4rem var(--font-heading) }

/* A screen's main button. It's big everywhere but in the list of diggings. */
.gold-button { background: var(--gold); color: var(--night); font: 700 1rem var(--font-heading) }
.big { min-height: 2.9rem; font-size: 1.15em }
.big:hover { background: #ffdb70 }

/* A tool's button, in the store or in the camp. */
.tool-button { border: 1px solid var(--gold); background: none; color: var(--gold) }
.tool-button:hover { background: var(--glow) }

.game { display: flex; flex-direction: column; max-width: 105rem; min-height: 100dvh; margin: 0 auto }
.game > footer { display: flex; flex-wrap: wrap; justify-content: space-between; gap: 0.25rem 1rem; padding: 0.3rem 1.25rem 0.6rem }

/* The ledger grows during a toss, and would move the picture if that made it wrap. */
@media (max-width: 720px) and (orientation: portrait) {
  .game > footer { flex-direction: column; align-items: center }
}

@media (max-width: 720px) and (max-height: 780px), (max-height: 520px) {
  .game > footer { justify-content: center; row-gap: 0; padding: 0 4px 0.2rem }
  .game > footer p { font-size: 0.7rem }
}

/* On a phone that's held sideways, the second column is for the controls. */
@media (max-height: 520px) and (orientation: landscape) {
  .game { display: grid; grid-template: auto auto 1fr auto auto / minmax(0, 1fr) 10.5rem }
}
