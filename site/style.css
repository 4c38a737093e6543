@import "stet/look";

/* The blue of the Haitian flag, on warm paper. */
@palette { color: #1c3f9e; gray: warm }

:root { --font-heading: "Iowan Old Style", "Palatino Linotype", Georgia, "Noto Serif", serif }

.field-pair { display: grid; grid-template-columns: 1fr 1fr; gap: 1rem; align-items: start }

.signed-out { visibility: hidden }
.sign-in-again { width: 26rem; border: 0; background: none; box-shadow: none }
.sign-in-again[open] { display: grid; gap: 1rem }
.sign-in-again > .row { order: -1 }
.sign-in-again::backdrop { background: var(--background) }
