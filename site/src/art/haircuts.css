.portrait { display: block; width: 100%; }
.outlined { stroke: var(--ink); stroke-width: 1.6; }
.shadow { fill: rgb(30 10 0 / 0.3); }
.shine { fill: none; stroke: rgb(255 225 180 / 0.2); stroke-width: 3; }
.stubble { fill: rgb(20 12 20 / 0.45); }
.hair { fill: #17111c; fill-rule: evenodd; }
.comb { fill: none; stroke: #7384b8; stroke-width: 1.4; }
.eye { fill: #fffaf0; stroke: var(--ink); stroke-width: 1; }
.feature { fill: none; stroke: var(--ink); stroke-width: 1.5; }
.earring { fill: none; stroke: var(--yellow); stroke-width: 2; }
.glasses { fill: #17111c; stroke: var(--yellow); stroke-width: 1.2; }
