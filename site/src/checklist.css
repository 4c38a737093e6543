.checklist-row { display: grid; grid-template-columns: 6.5rem minmax(0, 1fr); gap: 0.75rem 1rem; align-items: center; padding: 0.75rem }
.answered { border-color: var(--ring) }
.about, .answer { display: grid; gap: 0.4rem }
.answer { grid-column: 1 / -1 }
h3 { font-size: 1.2rem }

.spots { display: grid; grid-auto-flow: column; grid-auto-columns: minmax(0, 1fr); gap: 0.4rem }
.spots button { flex-direction: column; gap: 0.2rem; height: auto; min-height: 3.75rem; padding: 0.4rem; white-space: normal }
.spots [aria-pressed=true] { background: var(--primary); color: var(--primary-foreground) }
.spots .gone[aria-pressed=true] { background: var(--destructive-fill); color: var(--destructive-foreground) }

.checklist-footer { justify-content: space-between; align-items: center }

/* A reload leaves the page scrolled to wherever it was, which is usually its foot. */
.saved-earlier { position: sticky; top: 4rem; z-index: 1 }

/* On a small phone, four answers in a row would break their words, and so would three of one width. */
@media (max-width: 24rem) {
  .checklist-row { grid-template-columns: 5rem minmax(0, 1fr) }
  .spots { grid-auto-columns: auto }
  .spots:has(> :nth-child(4)) { grid-auto-flow: row; grid-template-columns: repeat(2, minmax(0, 1fr)) }
}

@media (min-width: 56rem) {
  .checklist-row { grid-template-columns: 11rem minmax(0, 1fr) 23rem }
  .answer { grid-column: auto }
}
