@import "stet/look";

@palette { color: #17605a; gray: warm }

:root {
  --font-heading: "Iowan Old Style", "Palatino Linotype", Charter, Georgia, serif;
  --radius: 8px;
}

html, body { background: light-dark(#f6f3ec, #141413); }

main {
  display: grid;
  grid-template-columns: minmax(0, 1fr);
  gap: 1.1rem;
  max-width: 86rem;
  margin-inline: auto;
  padding: 1.5rem clamp(0.75rem, 2.5vw, 2rem) 4rem;
}

h1, h2, h3 { overflow-wrap: anywhere; font-variant-numeric: lining-nums; }
h2 { font-family: var(--font-heading); font-size: 1.3rem; }

.masthead { display: flex; flex-wrap: wrap; align-items: center; justify-content: space-between; gap: 0.75rem 2rem; }
.masthead p.row { min-height: 1.4rem; }
.masthead h1 { font-size: clamp(1.4rem, 3vw, 1.9rem); }

.eyebrow {
  margin: 0;
  color: var(--primary-text);
  font-size: 0.72rem;
  font-weight: 700;
  letter-spacing: 0.09em;
  text-transform: uppercase;
}

.panel {
  --row-background: var(--card);
  min-width: 0;
  padding: 1.1rem 1.25rem;
  border: 1px solid var(--border);
  border-radius: 12px;
  background: var(--card);
}

/* A category has the same color wherever it's drawn. */
.tone-salaries { --tone: light-dark(#1d6f68, #3aa399); }
.tone-benefits { --tone: light-dark(#7dbcb0, #9ad3c8); }
.tone-equipment { --tone: #dd9f2e; }
.tone-travel { --tone: #cf6340; }
.tone-tuition { --tone: #9470b8; }
.tone-supplies { --tone: #93a845; }
.tone-partners { --tone: light-dark(#3b73b5, #6098d8); }
.tone-overhead { --tone: light-dark(#a59c8d, #7d766b); }

.bar {
  display: flex;
  height: var(--bar-height, 0.7rem);
  overflow: hidden;
  border-radius: 4px;
  background: var(--secondary);
}

.bar > span { flex: none; background: var(--tone); box-shadow: inset -1px 0 var(--card); }

@media (prefers-reduced-motion: no-preference) {
  .bar > span { transition: width 0.25s; }
}

.legend {
  display: flex;
  flex-wrap: wrap;
  gap: 0.2rem 0.8rem;
  margin: 0;
  padding: 0;
  color: var(--muted-foreground);
  font-size: 0.75rem;
  list-style: none;
}

.legend li { margin: 0; }
.legend b { color: var(--foreground); font-weight: 500; }

.legend li::before, .swatch::before {
  content: "";
  display: inline-block;
  width: 0.6rem;
  height: 0.6rem;
  margin-inline-end: 0.4rem;
  border-radius: 2px;
  background: var(--tone);
}

/* A name, a bar and a figure for each year. */
.year-bars { display: grid; grid-template-columns: auto 1fr auto; gap: 0.3rem 0.7rem; margin: 0; padding: 0; font-size: 0.8rem; }
.year-bars li { display: grid; grid-column: 1 / -1; grid-template-columns: subgrid; align-items: center; margin: 0; }

@media screen and (width <= 40rem) {
  main { --sheet-padding: 0.35rem 0.3rem; --sheet-font-size: 0.8rem; }
  .panel { padding-inline: 0.8rem; }
}

/* In its usual corner, a move's warning would cover the advice for the new figures. */
@media screen and (width >= 72rem) {
  .toasts:has([data-kind="warning"]) { --toasts-inset: auto auto 1rem 1rem; }
}

@media screen {
  .print-only { display: none; }
}

@page { margin: 0.6in; }

@media print {
  html, body { background: none; }
  main { display: block; padding: 0 0.7rem; print-color-adjust: exact; --sheet-padding: 0.2rem 0.4rem; --sheet-font-size: 0.75rem; }
  .panel { padding: 0.7rem 0 0; border: 0; }
  .screen-only, [role="tablist"] { display: none; }
}
