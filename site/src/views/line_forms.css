input { width: 100%; min-width: 0; }

.pair, .amounts { display: grid; align-items: start; gap: 0.4rem 0.75rem; }
.pair { grid-template-columns: 1fr 1fr; }
.amounts { grid-template-columns: repeat(3, 1fr); }

.efforts { display: grid; gap: 0.4rem; }
.efforts > div { display: grid; grid-template-columns: 4.5rem 1fr 1fr; align-items: center; gap: 0.2rem 0.75rem; }
.efforts b { font-weight: 500; }

.listed { font-size: 0.85rem; }
.listed p { margin: 0 0 0.3rem; color: var(--muted-foreground); }
.listed ul { max-height: 5.6rem; margin: 0; padding: 0.25rem 0.5rem 0.25rem 1.6rem; overflow-y: auto; overflow-wrap: anywhere; border-radius: var(--radius); background: var(--secondary); }
.listed li { margin: 0; }

/* Save stays in sight while the dialog scrolls, and doesn't cover the field that has the focus. */
footer {
  position: sticky;
  bottom: calc(-6 * var(--spacing));
  margin-bottom: calc(-4 * var(--spacing));
  padding-bottom: calc(4 * var(--spacing));
  background: var(--popover);
}

input, select { scroll-margin-bottom: 6rem; }

/* A field's message goes under its whole row, so that it doesn't take another field's place. */
form :global(.field-error) { grid-column: 1 / -1; }
div > :global(.field-error) { order: 1; }
