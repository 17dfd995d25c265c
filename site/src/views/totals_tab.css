.totals, .totals > div { display: grid; gap: 1.1rem; }
.totals { grid-template-columns: repeat(auto-fit, minmax(min(36rem, 100%), 1fr)); }
.totals > div { min-width: 0; }

h2 { margin: 0 0 0.6rem; }
p { margin: 0 0 0.6rem; font-size: 0.85rem; }
.bar { --bar-height: 1.3rem; background: none; }

@media print {
  .counted, .university { break-inside: avoid; }
}
