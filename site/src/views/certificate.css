.certificate {
  --border: #cbb48c;
  --bar-height: 14px;
  width: min(30rem, 100vw - 1.5rem);
  padding: 2rem;
  border-radius: 4px;
  outline: 4px double var(--leather);
  outline-offset: -14px;
  background: var(--paper);
  color: var(--ink);
  text-align: center;
}

h2 { margin: 0; outline: none; font-size: clamp(1.3rem, 6vw, 1.8rem) }
p { margin: 0.7rem 0 0 }
.origin { margin: 0.2rem 0 1rem; font: italic 0.95rem var(--font-heading) }
.certificate :global(.makeup) { margin-top: 1.2rem; animation: weigh 0.9s ease-out }
.certificate :global(:is(th, td, tr, table, div)) { background: none }
.certificate :global(th) { border-bottom: 1px solid var(--leather); box-shadow: none }
.rating { margin-top: 1.2rem; font-size: 1.9rem }

.stamp {
  width: fit-content;
  margin: 1.4rem auto 1rem;
  padding: 0.2rem 1.1rem;
  border: 5px double;
  border-radius: 8px;
  color: #24683a;
  font: 700 clamp(1.4rem, 7vw, 2.1rem) var(--font-heading);
  rotate: -4deg;
  animation: stamp 0.25s 0.9s ease-in backwards;
}

.rejected { color: #a8271c }
.rating, .remark, .takings { animation: appear 0.4s 1.2s backwards }

footer { display: flex; flex-wrap: wrap; justify-content: center; gap: 0.6rem; margin-top: 1.3rem }
button { border: 1px solid var(--leather); background: none; color: inherit }
button:hover { background: #fff8 }
.onward { background: var(--gold); font-weight: 700 }

/* On a phone that's held sideways, the verdict stands beside the findings. */
@media (max-height: 520px) and (orientation: landscape) {
  .certificate { display: grid; grid-template-columns: 6fr 5fr; align-items: center; gap: 1rem; width: min(44rem, 100vw - 1.5rem); max-width: none; padding: 1.5rem; font-size: 0.85rem }
  .certificate :global(:is(th, td)) { height: auto; padding-block: 0.35rem }
  h2, .stamp { font-size: 1.4rem }
}

@keyframes weigh { from { clip-path: inset(-4px 100% -4px 0) } to { clip-path: inset(-4px 0) } }
@keyframes stamp { from { scale: 2.2; opacity: 0 } }
@keyframes appear { from { opacity: 0 } }

@media (prefers-reduced-motion: reduce) {
  .stamp { animation-name: appear }
}
