.bar { --bar-height: 1.5rem; }
.bar span { overflow: hidden; color: var(--card); font-size: 0.75rem; line-height: 1.5rem; text-align: center; white-space: nowrap; }

/* A bracket under the part that overhead covers. */
.covered { height: 0.45rem; margin-top: 0.2rem; border: 2px solid var(--foreground); border-top: 0; }

p { margin: 0; font-size: 0.85rem; }
