.worksheet { container-type: inline-size; }
.worksheet :global(:is(td, th)) { padding: 0.35rem 0.25rem; }
.worksheet :global(tr:has([aria-current="true"])) { --row-background: var(--selected); }

.line-name { display: grid; min-width: 7.5rem; line-height: 1.3; overflow-wrap: anywhere; }
.line-name button { justify-content: start; min-height: 0; padding: 0; text-align: start; white-space: normal; }
.line-name button:hover { text-decoration: underline; }
.line-name small { color: var(--muted-foreground); font-size: 0.75rem; font-weight: 400; }

.year-field {
  display: inline-flex;
  align-items: baseline;
  gap: 0.2rem;
  min-width: 5.6rem;
  padding: 0.3rem 0.4rem;
  border-bottom: 1px solid var(--input);
  border-radius: 5px 5px 0 0;
  background: color-mix(in srgb, var(--foreground) 4%, transparent);
}

.long .year-field { min-width: 4.9rem; }
.year-field:focus-within { outline: 2px solid var(--ring); }
.year-field :global(input[aria-invalid="true"]) { color: var(--destructive); }
.year-field small { flex: none; color: var(--muted-foreground); }

.year-field :global(input) {
  all: unset;
  flex: auto;
  width: 8ch;
  font-variant-numeric: tabular-nums;
  font-weight: 400;
  text-align: end;
}

@supports (field-sizing: content) {
  .year-field :global(input) { width: auto; field-sizing: content; }
}

/* The overhead column gives way before any figure is cut off. The panel shows it too. */
@media (width > 40rem) {
  @container (width < 50rem) {
    .long :global(:is(td, th):nth-last-child(2)) { display: none; }
  }
}

/* On a phone each line is a card, with its years side by side under their labels. */
@media screen and (width <= 40rem) {
  .worksheet :global(tbody tr) { display: grid; grid-template-columns: repeat(3, 1fr); gap: 0; }
  .worksheet :global(tbody tr::before) { display: none; }
  .worksheet :global(td) { display: block; padding: 0.2rem; }
  .worksheet :global(td:first-child) { grid-column: 1 / -1; }
  .worksheet :global(td::before) { position: static; display: block; float: none; width: auto; margin: 0; font-size: 0.75rem; }
}
