/* Its height is fixed, so that new advice never moves the picture under a finger. */
.coach {
  display: grid;
  place-content: center;
  height: 2.2rem;
  margin: 0;
  padding: 0 0.75rem;
  background: var(--paper);
  color: var(--ink);
  font-size: 0.95rem;
  line-height: 1.2;
  text-align: center;
}

@media (max-width: 900px) {
  .coach { height: 3rem; font-size: 0.8rem }
}

@media (max-height: 520px) and (orientation: landscape) {
  .coach { grid-column: 1 / -1; height: 2rem; font-size: 0.75rem }
}
