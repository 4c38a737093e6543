.timeline { display: grid; gap: 0.75rem; margin: 0; padding: 0; list-style: none }
li, li > div { display: grid; gap: 0.15rem }
time { font-size: 0.85rem; color: var(--muted-foreground) }
q { font-style: italic }

@media (min-width: 48rem) {
  .timeline { background: linear-gradient(var(--border) 0 0) center / 2px 100% no-repeat }
  li { grid-template-columns: 1fr 8rem 1fr; align-items: center }
  time { grid-area: 1 / 2; padding-block: 0.25rem; text-align: center; background: var(--background) }
  .by-member { grid-area: 1 / 1 }
  .by-venue { grid-area: 1 / 3 }
}
