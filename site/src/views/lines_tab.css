.lines { display: grid; grid-template-columns: minmax(0, 1fr); align-items: start; gap: 1.1rem; }

@media screen and (width >= 66rem) {
  .with-panel { grid-template-columns: minmax(0, 1fr) 27rem; }
}
