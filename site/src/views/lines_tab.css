.lines { display: grid; grid-template-columns: minmax(0, 1fr); align-items: start; gap: 1.1rem; }

@media screen and (width >= 72rem) {
  .with-panel { grid-template-columns: minmax(0, 1fr) 27rem; }
  .with-panel.long { grid-template-columns: minmax(0, 1fr) 30rem; }
}

header { display: flex; flex-wrap: wrap; align-items: center; gap: 0.4rem; margin-bottom: 0.6rem; }
header p { flex: 1 1 16rem; margin: 0; font-size: 0.85rem; }
