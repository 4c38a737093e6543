.stop { display: grid; grid-template-columns: auto minmax(0, 1fr) auto; gap: 0.75rem 1rem; align-items: center }
.first { border-color: var(--ring); box-shadow: 0 0 0 1px var(--ring) }
.debtor { display: flex; flex-wrap: wrap; justify-content: space-between; gap: 0.5rem 1rem; align-items: center }
:is(h2, h3) a { color: inherit; text-decoration: none }
:is(h2, h3) a:hover { text-decoration: underline }

.place {
  display: grid; place-items: center; width: 2.5rem; height: 2.5rem; border-radius: 50%;
  background: var(--secondary); font: 700 1.25rem var(--font-heading);
}
.first .place { background: var(--primary); color: var(--primary-foreground) }
.total { display: grid; text-align: end }
.reasons { display: grid; grid-column: 2 / -1; grid-template-columns: minmax(0, 1fr); gap: 0.75rem }

.bar { display: flex; height: 1.6rem; overflow: hidden; border-radius: 4px; background: var(--muted) }
.bar span {
  container-type: inline-size; overflow: hidden; box-shadow: inset -2px 0 var(--card); background: #1c3f9e; color: white;
}
.bar small { display: block; overflow: hidden; padding-inline: 0.5rem; line-height: 1.6rem; text-overflow: ellipsis; white-space: nowrap }
@container (max-width: 4rem) { .bar small { opacity: 0 } }
.bar .disputed { background: #f1b517; color: black }
.bar .missing { background: #d21034; color: white }

@media (max-width: 40rem) {
  .total { display: flex; align-items: baseline; gap: 0.5rem }
  .total, .reasons { grid-column: 1 / -1 }
}
