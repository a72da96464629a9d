.unsaved { width: fit-content; margin: 0; padding: 0 0.4em; border-radius: 4px; background: var(--caution); color: var(--night); font: 700 0.85rem/1.25 var(--font-sans) }

:global(dialog) .unsaved { margin: 0 auto 0.5rem }

@media (max-width: 900px) {
  .unsaved { font-size: 0.75rem }
}

@media (max-height: 520px) and (orientation: landscape) {
  .unsaved { font-size: 0.7rem }
}
