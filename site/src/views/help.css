.help { width: min(36rem, 100vw - 1.5rem) }

h2 { margin: 0 0 0.6rem; outline: none }
h3 { margin: 1.4rem 0 0.4rem; font: 700 1.15rem var(--font-heading) }
p + p { margin-top: 0.7rem }
ul { display: grid; gap: 0.7rem; margin: 1rem 0; padding: 0; list-style: none }
strong { color: var(--gold) }
.keys { margin-bottom: 1.2rem; color: var(--faded) }
.keys > span { display: inline-block; margin: 0 1.5rem 0.3rem 0 }
