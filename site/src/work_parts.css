.gallery {
  display: grid; grid-template-columns: repeat(auto-fill, minmax(min(19rem, 100%), 1fr)); gap: 1rem;
  margin: 0; padding: 0; list-style: none;
}
.work-card { position: relative; display: grid; gap: 0.75rem; align-content: start; padding: 0.75rem }
.work-card:hover { border-color: var(--ring) }
.work-card :global(.picture) { aspect-ratio: 16 / 9 }
h3 { font-size: 1.2rem }

.accounts { display: grid; grid-template-columns: repeat(2, minmax(0, 1fr)); gap: 0.5rem; margin: 0 }
.accounts dt { display: flex; align-items: center; gap: 0.3rem; font-size: 0.8rem; color: var(--muted-foreground) }
.accounts dd { margin: 0; font-weight: 600 }
.accounts dd.muted { font-weight: 400 }
.accounts dd + dd { display: grid; font-size: 0.8rem; font-weight: 400; color: var(--muted-foreground) }
