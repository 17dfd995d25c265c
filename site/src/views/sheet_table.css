.sheet :global(:is(td, th)) {
  height: auto;
  padding: var(--sheet-padding, 0.45rem 0.6rem);
  font-size: var(--sheet-font-size, 0.9rem);
}

.sheet :global(td:first-child) { min-width: var(--sheet-label-width, 8.5rem); overflow-wrap: anywhere; }
.sheet :global(tr[data-style="memo"] td) { color: var(--muted-foreground); font-style: italic; }
.sheet :global(tr[data-style="subtotal"]) { font-weight: 600; }
.sheet :global(tr[data-style="total"]) { --row-background: var(--secondary); font-weight: 700; }

small { display: inline-block; margin-inline-start: 0.3rem; color: var(--muted-foreground); font-size: 0.9em; font-weight: 400; }
