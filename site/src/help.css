.story { margin: 0 0 1.2rem; font-size: 1.1rem; font-style: italic; }
.lessons { display: grid; grid-template-columns: repeat(auto-fit, minmax(min(24rem, 100%), 1fr)); gap: 1.3rem 2rem; }

section { display: grid; grid-template-columns: min(8rem, 24%) minmax(0, 1fr); align-items: start; gap: 1rem; }
section > svg { width: 100%; border: 3px solid var(--ink); border-radius: 10px; background: #d9a273; }
h3 { margin: 0 0 0.2rem; font-size: 1.4rem; color: var(--blue); --shade: var(--yellow); }
section p, .note { margin: 0; }
.painting, .ending { margin-top: 1.2rem; }

.keys { display: grid; grid-template-columns: repeat(4, 1fr); gap: 0 1.5rem; margin: 1.2rem 0 0; font-size: 0.85rem; }
.keys :global(kbd kbd) { border-color: var(--ink); background: white; color: var(--ink); font-size: 0.85rem; }

@media (max-width: 54rem) {
  .keys { grid-template-columns: 1fr 1fr; }
}
