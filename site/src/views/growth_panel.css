.growth { outline: none; }

.segmented { display: flex; flex-wrap: wrap; width: 100%; }
.segmented button { flex: 1 0 auto; padding-inline: 0.4rem; }

p { margin: 0; }
.answer { color: var(--primary-text); font: 600 1.45rem / 1.2 var(--font-heading); font-variant-numeric: lining-nums; }
.over .answer { color: var(--destructive); }
.detail { font-size: 0.85rem; }

.bar > .change { background: repeating-linear-gradient(135deg, var(--tone) 0 2px, transparent 2px 4px); }
.over .change { --tone: var(--destructive); }
