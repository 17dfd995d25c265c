.standing { display: grid; gap: 0.75rem; }

dl { display: flex; flex-wrap: wrap; gap: 0.75rem 3rem; margin: 0 0 0.25rem; }
dt { color: var(--muted-foreground); font-size: 0.85rem; }
dd { margin: 0; font: 600 1.7rem / 1.2 var(--font-heading); font-variant-numeric: lining-nums; }

.room { margin-inline-start: auto; text-align: end; }
.room dd { color: var(--success); }
.over .room :is(dt, dd) { color: var(--destructive); }

.cap-bar { position: relative; --bar-height: 1.6rem; }

/* Its left edge marks the cap, and it hatches whatever lies beyond that. */
.past-cap {
  position: absolute;
  inset: -0.35rem 0;
  border-left: 2px solid var(--foreground);
  background: repeating-linear-gradient(135deg, var(--destructive) 0 2px, transparent 2px 7px);
}

.each-room { display: flex; flex-wrap: wrap; gap: 0.2rem 1.5rem; margin: 0; padding: 0; font-size: 0.85rem; list-style: none; }
.each-room li { margin: 0; }
.each-room strong { color: var(--success); }
.each-room .is-over strong { color: var(--destructive); }

/* The rooms share a row with the label, so that entering a yearly cap doesn't shift the page. */
.under-bar { display: flex; flex-wrap: wrap; gap: 0.5rem 2rem; line-height: 1.25rem; }
.cap-label { margin: 0; margin-inline-start: auto; font-size: 0.8rem; font-weight: 600; text-align: end; }

@media screen and (width < 46rem) {
  dl { display: grid; grid-template-columns: 1fr 1fr; column-gap: 1rem; }
  dd { font-size: 1.35rem; }
  .room { margin: 0; text-align: start; }
}
