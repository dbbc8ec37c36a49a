.fittings { display: flex; flex-wrap: wrap; align-items: center; gap: 0.4rem 1rem; padding: 0.7rem 0.9rem 0.9rem; }
.chosen { flex-basis: 100%; margin: 0; font-size: 0.9rem; font-style: italic; font-weight: 700; line-height: 1.3; }
.choices { display: flex; align-items: center; gap: 0.3rem; }
.caption { font-size: 0.9rem; font-style: italic; font-weight: 700; }
.fittings button { min-width: 2.75rem; padding-inline: 0.5rem; font-size: 0.9rem; }
.fittings [aria-pressed="true"] { --paint: var(--yellow); box-shadow: inset 0 0 0 2px var(--ink); }
.needle { display: flex; }
.loot { width: 1.8rem; height: 1.8rem; }
[aria-pressed="false"] .loot { opacity: 0.5; }

.rewinder { display: grid; grid-template-columns: 1fr 1fr; gap: 0.6rem; }
