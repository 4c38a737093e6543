@import "stet/look";

/* The blue of the Haitian flag, on warm paper. */
@palette { color: #1c3f9e; gray: warm }

:root {
  --font-size: 15px;
  --font-heading: "Iowan Old Style", "Palatino Linotype", Georgia, "Noto Serif", serif;
  --wall: light-dark(#f3ead9, #2b2722);
}

main { overflow-wrap: anywhere }
h1 { font-size: 2rem }
h2 { font-size: 1.35rem }
h2, h3 { font-family: var(--font-heading) }
.brand { font-family: var(--font-heading); font-size: 1.15rem; line-height: 1.1; color: var(--primary-text) }

/* The painted stripes of a tap-tap. */
.shell > header {
  border-top: 4px solid;
  border-image: repeating-linear-gradient(90deg, #1c3f9e 0 40px, #d21034 0 80px, #f1b517 0 120px, #0c8a5f 0 160px) 4 0 0 0;
  box-shadow: 0 1px var(--border);
}

/* On every screen, what a member saw is solid, and what a venue says is only an outline. */
.by-member, .by-venue { padding: 0.5rem 0.65rem; border-radius: var(--radius) }
.by-member { border: 1px solid transparent; background: var(--selected) }
.by-venue { border: 1px dashed var(--input) }

/* A link that makes its whole card clickable. */
.covering { color: inherit; text-decoration: none }
.covering::after { content: ""; position: absolute; inset: 0 }

.figure { font: 700 1.75rem / 1.2 var(--font-heading) }
.cards { display: grid; gap: 0.75rem; padding: 0; list-style: none }
.cards :is(p, h3), .figure { margin: 0 }
.checklist, .checklist > * { max-width: none }
.facts { display: flex; flex-wrap: wrap; gap: 0.4rem 1.5rem; margin-bottom: 1.5rem; padding: 0; list-style: none }
.facts li { display: flex; align-items: center; gap: 0.4rem }
.badges { display: flex; flex-wrap: wrap; gap: 0.35rem }
.field-pair { display: grid; grid-template-columns: 1fr 1fr; gap: 1rem; align-items: start }

/* A phone has no room for a currency's name beside another field, or for a long button on one line. */
@media (max-width: 32rem) {
  .field-pair { grid-template-columns: minmax(0, 1fr) }
  :is(button, .button, .badge):not(footer *) { white-space: normal; overflow-wrap: break-word }
}
@media (max-width: 24rem) { .brand { font-size: 1rem } }

.doorway { max-width: 30rem }
.doorway hgroup { text-align: center }
.languages { justify-content: center; gap: 1.25rem }
.languages [aria-current=true] { color: inherit; font-weight: 600; text-decoration: none }
.hillside { width: 100%; height: auto; border: 8px solid #4a3423; box-shadow: 0 6px 16px #0004 }

.signed-out { visibility: hidden }
.sign-in-again { width: 26rem; border: 0; background: none; box-shadow: none }
.sign-in-again[open] { display: grid; gap: 1rem }
.sign-in-again > .row { order: -1 }
.sign-in-again::backdrop { background: var(--background) }
