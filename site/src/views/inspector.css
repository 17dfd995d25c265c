aside { display: flex; flex-direction: column; gap: 1.1rem; border-top: 4px solid var(--tone); }
aside :global(section) { display: grid; grid-template-columns: minmax(0, 1fr); gap: 0.55rem; }
aside :global(h3) { margin: 0; font: 600 0.9rem var(--font-sans); letter-spacing: 0; }

header { display: flex; align-items: center; gap: 0.25rem; }
h2 { margin: 0 auto 0 0; }

.working { --sheet-label-width: 6rem; --sheet-padding: 0.3rem 0.25rem; --sheet-font-size: 0.8rem; }

@media screen and (width >= 72rem) {
  aside { position: sticky; top: 1rem; max-height: calc(100dvh - 2rem); overflow-y: auto; }
}
