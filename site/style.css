@import "stet/look";

@palette { color: #1d5c63; gray: warm }

:root {
  --font-heading: "Iowan Old Style", "Palatino Linotype", Palatino, Charter, Georgia, serif;
  --explained: light-dark(#23744f, #62c596);
  --open: light-dark(#a85a08, #f0b053);
  --reopened: light-dark(#b3302a, #f58a80);
}

.is-open { --tone: var(--open) }
.is-explained, .is-confirmed { --tone: var(--explained) }
.is-reopened { --tone: var(--reopened) }

h1, h2 { font-family: var(--font-heading); letter-spacing: 0 }
.brand span { overflow: hidden; text-overflow: ellipsis; white-space: nowrap }

/* On a tablet, the five links need a row of their own. */
@media screen and (48rem <= width < 68rem) {
  .shell > header { height: auto; flex-wrap: wrap; padding-block: 0.5rem }
  .shell > header nav { order: 1; flex-basis: 100% }
}

/* A name, with its details in small type under it. */
.titled { display: grid; justify-items: start }
.titled small { color: var(--muted-foreground); font-weight: normal }

/* The totals, which read from left to right as one sum. */
.sums {
  display: flex;
  justify-content: space-between;
  padding: 1.1rem 1.25rem;
  border: 1px solid var(--border);
  border-radius: var(--radius);
  background: var(--card);
}
.sums > div:not(:first-child) { display: grid; flex: auto; grid-template-columns: 1fr auto }
.sums > div::before {
  grid-row: 1 / 3;
  place-self: center;
  color: var(--muted-foreground);
  font-size: 1.3rem;
}
.sums .less::before { content: "−" }
.sums .equals::before { content: "=" }
.sums .plus::before { content: "+" }
.sums dt { color: var(--muted-foreground); font-size: 0.875rem }
.sums dd { margin: 0; font-size: 1.4rem; font-weight: 600; font-variant-numeric: tabular-nums }
.sums dd { color: var(--tone, inherit) }

@media screen and (width < 62rem) {
  .sums { flex-direction: column; gap: 0.4rem; padding: 1rem }
  .sums > div:nth-child(n) { display: flex; align-items: baseline }
  .sums > div::before { display: none }
  .sums dd { margin-inline-start: auto; font-size: 1.1rem }
}

.dialog-header { display: flex; align-items: start; justify-content: space-between; gap: 1rem }
.dialog-header h2 { margin: 0; font-size: 1.5rem }

/* A few fixed rows of figures, with a total under them. */
.figures { width: 100% }
.figures :is(th, td):not(:first-child) {
  text-align: end;
  font-variant-numeric: tabular-nums;
  white-space: nowrap;
}
.figures tbody th { color: var(--foreground); font-weight: normal; white-space: normal }
.figures .total > * { border-top: 1px solid var(--foreground); font-weight: 600 }

/* On a phone, each row's name goes above its figures. */
@media screen and (width < 40rem) {
  .figures tr { display: grid; grid-template-columns: repeat(3, 1fr); border-bottom: 1px solid var(--border) }
  .figures tr > * { height: auto; padding: 0.2rem 0; border: 0; font-size: 0.85rem }
  .figures tr > :first-child { grid-column: 1 / -1; font-weight: 600 }
  .figures thead th:first-child { display: none }
  .figures thead th:not(:first-child) { align-self: end; white-space: normal }
  .figures .total > :not(:first-child) { border-top: 0 }
}

/* The sheet for one holding. */
dialog.holding { width: min(38rem, 100vw); max-width: 100vw }
.holding .sums { padding: 0.75rem 1rem }
.holding .sums dd { font-size: 1.1rem }
.holding section { display: grid; gap: 0.6rem; margin-top: 1.75rem }
.holding h3 { margin: 0; font-size: 1rem }

.explanations { display: grid; gap: 0.75rem; padding: 0; list-style: none }
.explanation {
  display: grid;
  gap: 0.5rem;
  margin: 0;
  padding: 0.85rem 1rem;
  border-radius: var(--radius);
  background: color-mix(in oklab, var(--tone) 8%, var(--card));
  outline: none;
}
.explanation > * { margin: 0 }
.explanation h3 { display: flex; justify-content: space-between; gap: 1rem }
.explanation h3 span { color: var(--tone); font-variant-numeric: tabular-nums }
.explanation form { display: flex; flex-flow: row wrap; gap: 0.5rem }
.explanation input { flex: 1 1 12rem; width: auto }
.explanation blockquote { overflow-wrap: anywhere }
.standing { display: flex; align-items: center; gap: 0.4rem; color: var(--tone); font-weight: 500 }

.trail { margin: 0; padding: 0; list-style: none }
.trail li { display: grid; grid-template-columns: 6.5rem 1fr auto; gap: 0.75rem; margin: 0.2rem 0 }
.trail time { color: var(--muted-foreground) }
.trail strong { font-weight: 500 }
.trail li > :last-child { font-variant-numeric: tabular-nums }

/* The chart and the dates, above the table of holdings. */
.overview {
  display: grid;
  grid-template-columns: minmax(0, 1fr) 23rem;
  gap: 1rem;
  margin-block: 1rem 1.75rem;
}
.overview .card { display: flex; flex-direction: column; gap: 0.85rem }
.overview h2 { margin: 0; font-size: 1.15rem }

.causes { display: grid; flex: 1; grid-template-columns: auto 1fr auto; column-gap: 1rem }
.cause { display: grid; grid-column: 1 / -1; grid-template-columns: subgrid; align-items: center }
.cause .net { text-align: end; font-variant-numeric: tabular-nums }
.track { position: relative; align-self: stretch; min-height: 2.1rem }
.track::after {
  content: "";
  position: absolute;
  inset-block: 0;
  left: var(--zero);
  border-left: 1px solid var(--muted-foreground);
}
.block {
  position: absolute;
  top: calc(50% - 0.75rem);
  min-width: 2px;
  height: 1.5rem;
  overflow: hidden;
  border-radius: 3px;
  outline: 1px solid var(--card);
  background: var(--tone);
  color: var(--card);
  font-size: 0.75rem;
  font-weight: 600;
  line-height: 1.5rem;
  text-align: center;
  text-decoration: none;
  print-color-adjust: exact;
}
.block:hover { filter: brightness(1.15) }

/* Stripes tell open blocks from explained ones without relying on color. */
.block:is(.is-open, .is-reopened), .legend :is(.is-open, .is-reopened)::before {
  background-image: repeating-linear-gradient(135deg, #fff2 0 4px, transparent 4px 8px);
}
@media (prefers-reduced-motion: no-preference) {
  .block { transition: left 0.3s, width 0.3s, background-color 0.3s }
}

.legend {
  display: flex;
  flex-wrap: wrap;
  gap: 0.25rem 1rem;
  margin: 0;
  padding: 0;
  color: var(--muted-foreground);
  font-size: 0.8rem;
  list-style: none;
}
.legend li { display: flex; align-items: center; gap: 0.35rem; margin-block: 0 }
.legend .end { margin-inline-start: auto }
.legend li:not(.end)::before {
  content: "";
  width: 0.75rem;
  height: 0.75rem;
  border-radius: 2px;
  background-color: var(--tone);
  print-color-adjust: exact;
}

.milestones { flex: 1; max-height: 14rem; margin: 0; padding: 0; overflow: auto; list-style: none }
.milestones li {
  position: relative;
  display: grid;
  grid-template-columns: 6rem 1fr;
  margin: 0;
  padding: 0 0 0.55rem 1.4rem;
}
.milestones li::before {
  content: "";
  position: absolute;
  top: 0.35em;
  left: 0;
  z-index: 1;
  box-sizing: border-box;
  width: 0.75rem;
  height: 0.75rem;
  border: 2px solid var(--primary-text);
  border-radius: 50%;
  background: var(--card);
}
.milestones li:not(:last-child)::after {
  content: "";
  position: absolute;
  top: 0.6em;
  left: calc(0.375rem - 1px);
  height: 100%;
  border-left: 2px solid var(--border);
}
.milestones .is-past::before { background: var(--primary-text) }
.milestones .is-overdue { color: var(--reopened) }
.milestones .is-overdue::before { border-color: currentColor; background: currentColor }
.milestones time { font-weight: 600 }
.review-date { display: grid; gap: 0.35rem }
.review-date .row { flex-wrap: nowrap; gap: 0.35rem }
.review-date input { flex: 1; min-width: 0 }

@media screen and (width < 62rem) {
  .overview { grid-template-columns: minmax(0, 1fr) }
}
@media screen and (width < 40rem) {
  .causes { grid-template-columns: 1fr auto }
  .cause .track { grid-row: 2; grid-column: 1 / -1 }
  .block span { display: none }
}

/* Loading statements, trades and events. */
.statement { --gap: 0.4rem }
.statement h2 { display: flex; align-items: center; gap: 0.5rem; font-size: 1.25rem }
.statement p { overflow-wrap: anywhere }
.statement .total { margin-top: 0.6rem; font-size: 1.6rem; font-weight: 600 }
.statement .row { margin-top: 0.6rem }

dialog.loader { width: min(56rem, 100vw - 2rem); max-width: none }
.loader .pasted { max-height: 12rem; font-family: ui-monospace, monospace; white-space: pre }
.loader #preview { max-height: 15rem }
.column-choices {
  display: grid;
  grid-template-columns: repeat(auto-fill, minmax(min(11rem, 45%), 1fr));
  gap: 0.6rem 0.75rem;
  margin-bottom: 0.75rem;
}
.alert { max-width: none }
.loader .alert { margin-block: 0.6rem }
.column-choices label { margin: 0 }
.column-choices select { width: 100%; min-width: 0 }
.problems { margin: 0.4rem 0 0; overflow-wrap: anywhere }

/* The button stays in view under a long preview. */
form.load {
  position: sticky;
  bottom: -1.5rem;
  z-index: 2;
  display: flex;
  flex-flow: row wrap;
  align-items: end;
  justify-content: end;
  gap: 0.5rem 1rem;
  margin-bottom: -1.5rem;
  padding-block: 0.75rem 1.25rem;
  border-top: 1px solid var(--border);
  background: var(--popover);
}
form.load button { align-self: end }
form.load #preview-total { flex: 1 1 14rem; margin: 0 0 0.45rem; text-align: end }
form.load .alert { flex-basis: 100%; margin: 0 }

.settles { display: inline-flex; align-items: center; gap: 0.25rem }

.loader .trail { overflow: auto }
.pairs { display: grid; align-items: start; grid-template-columns: 1fr 1fr; gap: 0.85rem }
.pairs label { min-width: 0; margin: 0 }
.pairs :is(input, select) { width: 100%; min-width: 0 }

/* Matching codes. */
.codes { display: flex; flex-wrap: wrap; gap: 0.35rem; margin: 0; padding: 0; list-style: none }
.codes li {
  display: flex;
  align-items: center;
  gap: 0.4rem;
  margin: 0;
  padding-inline-start: 0.6rem;
  border: 1px solid var(--border);
  border-radius: var(--radius);
  overflow-wrap: anywhere;
}
.codes small { color: var(--muted-foreground) }
.suggested { display: grid; grid-template-columns: minmax(0, 1fr); gap: 0.6rem; margin-top: 1rem }
.suggested > header { display: flex; flex-wrap: wrap; align-items: center; justify-content: space-between; gap: 0.5rem 1rem }
.suggested h2 { margin: 0; font-size: 1.15rem }
.suggested .titled { overflow-wrap: anywhere }
.new-pairs { margin: 0; padding: 0; overflow: auto; overflow-wrap: anywhere; list-style: none }
form.match { display: flex; flex-flow: row wrap; align-items: end; gap: 0.5rem }
form.match label { flex: 1 1 10rem; min-width: 0; margin: 0 }
form.match input { width: 100%; min-width: 0 }
form.match button { align-self: end; margin-bottom: 0.25rem }
form.match .alert { flex-basis: 100%; margin: 0 }

/* The trustees' summary, which is laid out as a sheet of paper. */
.report {
  box-sizing: border-box;
  width: 100%;
  max-width: 52rem;
  margin-inline: auto;
  padding: clamp(1rem, 5vw, 3.5rem);
  border: 1px solid var(--border);
  background: var(--card);
  box-shadow: 0 1px 2px #0001, 0 10px 30px #0000000d;
}
.report > header { display: block; padding-bottom: 1rem; border-bottom: 3px double var(--foreground) }
.report > header p { margin: 0; color: var(--muted-foreground); overflow-wrap: anywhere }
.report h2 { margin: 0.25rem 0; font-size: 1.7rem }
.report h3 { margin: 2rem 0 0.4rem; font: 600 1.2rem var(--font-heading); break-after: avoid }
.conclusion { margin: 1.5rem 0 0; font: 1.2rem / 1.5 var(--font-heading) }
.report footer { display: flex; gap: 2rem; margin-top: 4.5rem; break-inside: avoid }
.report footer span {
  flex: 1;
  padding-top: 0.3rem;
  border-top: 1px solid var(--muted-foreground);
  color: var(--muted-foreground);
}

.findings { margin: 0; padding: 0; list-style: none }
.findings li { margin: 0; padding: 0.6rem 0; border-top: 1px solid var(--border); break-inside: avoid }
.findings :is(h4, p) {
  display: flex;
  justify-content: space-between;
  gap: 1.5rem;
  max-width: none;
  margin: 0.1rem 0;
  overflow-wrap: anywhere;
}
.findings h4 { font: 600 1em var(--font-sans) }
.findings p:not(.danger) { color: var(--muted-foreground) }
.findings span { flex: none; font-variant-numeric: tabular-nums }
.findings .follow-up { font-style: italic; white-space: pre-line }

.months { display: flex; flex-wrap: wrap; gap: 0.4rem }
.months a { padding: 0.25rem 0.8rem; border-radius: 1rem; background: var(--muted); text-decoration: none }
.months [aria-current] { background: var(--primary); color: var(--primary-foreground) }
.brought > p { margin: 0 }
.brought h3 { margin: 1rem 0 0.4rem }

.example {
  display: flex;
  flex-wrap: wrap;
  align-items: center;
  justify-content: space-between;
  gap: 0.5rem 1rem;
  margin-block: -0.75rem 1.5rem;
  padding: 0.55rem 0.6rem 0.55rem 1rem;
  border-radius: var(--radius);
  background: color-mix(in oklab, var(--primary) 10%, var(--background));
}
.example p { flex: 1 1 20rem; max-width: none; margin: 0 }
.example button { border: 1px solid var(--border); background: var(--card) }

.unsaved { display: flex; flex-wrap: wrap; align-items: center; gap: 0.5rem 1rem; margin-bottom: 1.5rem }
.unsaved p { flex: 1 1 20rem; max-width: none; margin: 0 }

/* This comes last, so that no rule above can put something back on the paper. */
@media print {
  .off-paper, .shell > header { display: none }
  .report { max-width: none; padding: 0; border: 0; box-shadow: none }
}
