.stage { position: relative; flex: 1; min-height: 9rem; max-height: 100vw; overflow: hidden; user-select: none }

canvas { position: absolute; inset: 0; width: 100%; height: 100% }
.aiming { cursor: grab; touch-action: none }
.armed { cursor: grabbing }

.between-days { position: relative; flex: 1; display: grid; grid-area: 3 / 1 / -1 / -1; grid-template-columns: minmax(0, 1fr); place-items: center; padding: 6px }

section { position: relative; width: min(34rem, 100%); padding: 1.3em 1.5em; border-radius: 14px; outline: none; background: #261b15f2; font-size: 0.95rem; line-height: 1.3 }

@media (max-width: 480px), (max-height: 640px) {
  section { padding: 0.8em; font-size: 0.8rem }
}

@media (max-height: 520px) and (orientation: landscape) {
  section { width: min(46rem, 100%) }
}
