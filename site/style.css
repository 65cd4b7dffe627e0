@import "stet/look";

@palette { color: #1d5c63; gray: warm }

:root {
  --font-heading: "Iowan Old Style", "Palatino Linotype", Palatino, Charter, Georgia, serif;
  --explained: light-dark(#23744f, #62c596);
  --open: light-dark(#a85a08, #f0b053);
  --reopened: light-dark(#b3302a, #f58a80);
}

main.flow { max-width: 78rem }
h1, h2 { font-family: var(--font-heading); letter-spacing: 0 }
.brand span { overflow: hidden; text-overflow: ellipsis; white-space: nowrap }

/* A name, with its details in small type under it. */
.titled { display: grid; justify-items: start }
.titled small { color: var(--muted-foreground); font-weight: normal }

/* The totals, which read from left to right as one sum. */
.sums {
  display: flex;
  justify-content: space-between;
  margin-bottom: 0;
  padding: 1.1rem 1.5rem;
  border: 1px solid var(--border);
  border-radius: var(--radius);
  background: var(--card);
}
.sums > div { display: grid; grid-template-columns: auto auto; flex: auto; justify-content: start }
.sums > div::before {
  grid-row: 1 / 3;
  align-self: center;
  color: var(--muted-foreground);
  font-size: 1.3rem;
}
.sums > div:not(:first-child) { grid-template-columns: 1fr auto; justify-content: stretch }
.sums > div:first-child { flex: none; grid-template-columns: auto }
.sums > div::before { text-align: center }
.sums .less::before { content: "−" }
.sums .equals::before { content: "=" }
.sums .plus::before { content: "+" }
.sums dt { color: var(--muted-foreground); font-size: 0.875rem }
.sums dd { margin: 0; font-size: 1.4rem; font-weight: 600; font-variant-numeric: tabular-nums }
.sums .is-explained dd { color: var(--explained) }
.sums .is-open dd { color: var(--open) }

@media screen and (width < 62rem) {
  .sums { flex-direction: column; gap: 0.4rem; padding: 1rem }
  .sums > div:nth-child(n) { display: flex; align-items: baseline }
  .sums > div::before { display: none }
  .sums dd { margin-inline-start: auto; font-size: 1.1rem }
}
