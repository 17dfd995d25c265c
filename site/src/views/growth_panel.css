.growth { outline: none; }

.segmented { display: flex; flex-wrap: wrap; width: 100%; }
.segmented button { flex: 1 0 auto; padding-inline: 0.4rem; }

p { margin: 0; }
.answer { color: var(--primary-text); font: 600 1.45rem / 1.2 var(--font-heading); font-variant-numeric: lining-nums; }
.over .answer { color: var(--destructive); }
.detail { font-size: 0.85rem; }

/* It's as tall as the button that it stands in for, or the page would shift as a click ended the typing. */
.typing { align-content: center; min-height: 2rem; }

@media (pointer: coarse) {
  .typing { min-height: 2.75rem; }
}

.bar > .change { background: repeating-linear-gradient(135deg, var(--tone) 0 2px, transparent 2px 4px); }
.over .change { --tone: var(--destructive); }
