.terms { display: grid; grid-template-columns: repeat(auto-fit, minmax(min(17rem, 100%), 1fr)); gap: 1.1rem; }

section { display: flex; flex-direction: column; gap: 0.9rem; }
h2 { margin: 0; }
.text { text-overflow: ellipsis; }

.charged { display: grid; grid-template-columns: 1fr 1fr; }
