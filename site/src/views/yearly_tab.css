.year + .year { margin-top: 1.1rem; }

h2 { margin: 0 0 0.6rem; }
h2 small { margin-inline-start: 0.4rem; color: var(--muted-foreground); font: 0.9rem var(--font-sans); letter-spacing: 0; }

.footnote, .limits { margin: 0.7rem 0 0; color: var(--muted-foreground); font-size: 0.8rem; }

@media print {
  .year { break-before: page; }
}
