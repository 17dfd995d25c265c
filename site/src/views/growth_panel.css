.growth { outline: none; }

.segmented { display: flex; flex-wrap: wrap; width: 100%; }
.segmented button { flex: 1 0 auto; padding-inline: 0.4rem; }

p { margin: 0; }
.answer { color: var(--primary-text); font: 600 1.45rem / 1.2 var(--font-heading); font-variant-numeric: lining-nums; }
.over .answer { color: var(--destructive); }
.detail { font-size: 0.85rem; }

ul { display: grid; grid-template-columns: auto 1fr auto; gap: 0.25rem 0.7rem; margin: 0; padding: 0; font-size: 0.8rem; }
li { display: grid; grid-column: 1 / -1; grid-template-columns: subgrid; align-items: center; margin: 0; }

.bar > .change { background: repeating-linear-gradient(135deg, var(--tone) 0 2px, transparent 2px 4px); }
.over .change { --tone: var(--destructive); }
