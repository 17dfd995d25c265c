.worksheet :global(:is(td, th)) { padding-inline: 0.4rem; }
.worksheet :global(td) { padding-block: 0.35rem; }

.line-name { display: grid; justify-items: start; min-width: 8rem; line-height: 1.3; overflow-wrap: anywhere; }
.line-name small { color: var(--muted-foreground); font-size: 0.75rem; }

.year-field {
  display: inline-flex;
  align-items: baseline;
  gap: 0.2rem;
  width: 5.6rem;
  padding: 0.3rem 0.4rem;
  border-bottom: 1px solid var(--input);
  border-radius: 5px 5px 0 0;
  background: color-mix(in srgb, var(--foreground) 4%, transparent);
}

.year-field:focus-within { outline: 2px solid var(--ring); }
.year-field:has(:invalid) { outline: 2px solid var(--destructive); }
.year-field small { flex: none; color: var(--muted-foreground); }

.year-field input {
  all: unset;
  width: 100%;
  min-width: 0;
  font-variant-numeric: tabular-nums;
  font-weight: 400;
  text-align: end;
  text-overflow: ellipsis;
}

.line-name button { min-height: 0; padding: 0; font-weight: 500; text-align: start; white-space: normal; }
.worksheet :global(tr:has([aria-current="true"])) { --row-background: var(--selected); }
