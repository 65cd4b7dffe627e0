@import "stet/look";

@palette { color: #1d5c63; gray: warm }

:root {
  --font-heading: "Iowan Old Style", "Palatino Linotype", Palatino, Charter, Georgia, serif;
  --explained: light-dark(#23744f, #62c596);
  --open: light-dark(#a85a08, #f0b053);
  --reopened: light-dark(#b3302a, #f58a80);
}

main.flow { max-width: 78rem }
h1, h2 { font-family: var(--font-heading); letter-spacing: 0 }
.brand span { overflow: hidden; text-overflow: ellipsis; white-space: nowrap }

/* A name, with its details in small type under it. */
.titled { display: grid; justify-items: start }
.titled small { color: var(--muted-foreground); font-weight: normal }

/* The totals, which read from left to right as one sum. */
.sums {
  display: flex;
  justify-content: space-between;
  margin-bottom: 0;
  padding: 1.1rem 1.5rem;
  border: 1px solid var(--border);
  border-radius: var(--radius);
  background: var(--card);
}
.sums > div { display: grid; grid-template-columns: auto auto; flex: auto; justify-content: start }
.sums > div::before {
  grid-row: 1 / 3;
  align-self: center;
  color: var(--muted-foreground);
  font-size: 1.3rem;
}
.sums > div:not(:first-child) { grid-template-columns: 1fr auto; justify-content: stretch }
.sums > div:first-child { flex: none; grid-template-columns: auto }
.sums > div::before { text-align: center }
.sums .less::before { content: "−" }
.sums .equals::before { content: "=" }
.sums .plus::before { content: "+" }
.sums dt { color: var(--muted-foreground); font-size: 0.875rem }
.sums dd { margin: 0; font-size: 1.4rem; font-weight: 600; font-variant-numeric: tabular-nums }
.sums .is-explained dd { color: var(--explained) }
.sums .is-open dd { color: var(--open) }

@media screen and (width < 62rem) {
  .sums { flex-direction: column; gap: 0.4rem; padding: 1rem }
  .sums > div:nth-child(n) { display: flex; align-items: baseline }
  .sums > div::before { display: none }
  .sums dd { margin-inline-start: auto; font-size: 1.1rem }
}

.dialog-header { display: flex; align-items: start; justify-content: space-between; gap: 1rem }
.dialog-header h2 { margin: 0; font-size: 1.5rem }

/* A few fixed rows of figures, with a total under them. */
.figures { width: 100% }
.figures :is(th, td):not(:first-child) {
  text-align: end;
  font-variant-numeric: tabular-nums;
  white-space: nowrap;
}
.figures tbody th { color: var(--foreground); font-weight: normal; white-space: normal }
.figures .total > * { border-top: 1px solid var(--foreground); font-weight: 600 }

/* The sheet for one holding. */
dialog.holding { width: min(38rem, 100vw); max-width: 100vw }
.holding .sums { padding: 0.75rem 1rem }
.holding .sums dd { font-size: 1.1rem }
.holding section { display: grid; gap: 0.6rem; margin-top: 1.75rem }
.holding h3 { margin: 0; font-size: 1rem }

.explanations { display: grid; gap: 0.75rem; padding: 0; list-style: none }
.explanation {
  --tone: var(--open);
  display: grid;
  gap: 0.5rem;
  margin: 0;
  padding: 0.85rem 1rem;
  border-radius: var(--radius);
  background: color-mix(in oklab, var(--tone) 8%, var(--card));
  outline: none;
}
.explanation:is(.is-explained, .is-confirmed) { --tone: var(--explained) }
.explanation.is-reopened { --tone: var(--reopened) }
.explanation > * { margin: 0 }
.explanation h3 { display: flex; justify-content: space-between; gap: 1rem }
.explanation h3 span { color: var(--tone); font-variant-numeric: tabular-nums }
.explanation form { display: flex; flex-flow: row wrap; gap: 0.5rem }
.explanation input { flex: 1 1 12rem; width: auto }
.explanation blockquote { overflow-wrap: anywhere }
.standing { display: flex; align-items: center; gap: 0.4rem; color: var(--tone); font-weight: 500 }

.trail { margin: 0; padding: 0; list-style: none }
.trail li { display: grid; grid-template-columns: 6.5rem 1fr auto; gap: 0.75rem; margin: 0.2rem 0 }
.trail time { color: var(--muted-foreground) }
.trail strong { font-weight: 500 }
.trail li > :last-child { font-variant-numeric: tabular-nums }
