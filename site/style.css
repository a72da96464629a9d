@import "stet/look";

@palette { color: #e0a526; gray: warm }

:root {
  --night: #1a120e;
  --paper: #f6e9cf;
  --faded: #bfa98e;
  --good: #8fe09a;
  --gold: #ffc933;
  --pyrite: #a9b584;
  --dust: #b9805f;
  --font-heading: Rockwell, "Roboto Slab", "Bookman Old Style", Charter, "DejaVu Serif", serif;
  --font-sans: "Avenir Next", "Segoe UI", Roboto, "Liberation Sans", sans-serif;
}

body, .game { background: var(--night); color: var(--paper) }
dialog { background: #261b15; color: var(--paper) }
dialog h2 { font: 700 1.4rem var(--font-heading) }

.game { display: flex; flex-direction: column; max-width: 105rem; min-height: 100dvh; margin: 0 auto }
.game > footer { display: flex; flex-wrap: wrap; justify-content: space-between; gap: 0.25rem 1rem; padding: 0.3rem 1.25rem 0.6rem }

@media (max-width: 720px) {
  .game > footer { justify-content: center }
}
