input { width: 100%; min-width: 0; }

.pair, .amounts { display: grid; align-items: start; gap: 0.4rem 0.75rem; }
.pair { grid-template-columns: 1fr 1fr; }
.amounts { grid-template-columns: repeat(3, 1fr); }

.efforts { display: grid; gap: 0.4rem; }
.efforts > div { display: grid; grid-template-columns: 4.5rem 1fr 1fr; align-items: center; gap: 0.2rem 0.75rem; }
.efforts b { font-weight: 500; }

/* A field's message goes under its whole row, so that it doesn't take another field's place. */
form :global(.field-error) { grid-column: 1 / -1; }
div > :global(.field-error) { order: 1; }
