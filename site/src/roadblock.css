.roadblock { display: grid; grid-column: 1 / -1; justify-items: center; gap: 0.7rem; width: min(30rem, 100%); margin: 3rem auto; padding-block: 2rem; text-align: center; }
h2 { margin: 0; font-size: 2.2rem; color: var(--red); }
p { margin: 0; }
[role="alert"] { font-size: 1.2rem; font-weight: 700; }
