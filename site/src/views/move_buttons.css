.moves { display: flex; flex-wrap: wrap; gap: 0.4rem; margin-top: -0.5rem; }
