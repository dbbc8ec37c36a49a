.road { fill: #a35a40; shape-rendering: crispEdges; }
.road.odd { fill: #97513b; }
.ruts { fill: none; stroke: rgb(255 205 150 / 0.12); stroke-width: 4; }

.house { stroke: #0d0f2b; stroke-width: 2; }
.house-0 { --plaster: #4b3a6e; --roof: #272a58; }
.house-1 { --plaster: #2d4a70; --roof: #40284a; }
.house-2 { --plaster: #5c3b58; --roof: #232f58; }
.house-3 { --plaster: #34407a; --roof: #38284e; }
.house-4 { --plaster: #5a4a56; --roof: #2b2650; }
.plaster { fill: var(--plaster); }
.roof { fill: var(--roof); }
.ridges { stroke: rgb(170 185 255 / 0.2); stroke-width: 3; }
.doorway, .window { fill: #1c1c44; }
.lit .window { fill: #e8ae48; }

.leaves { fill: none; stroke: #2b8560; stroke-width: 4; }
.mangoes { stroke: #dd8b2c; stroke-width: 7; }

.water { fill: #17689a; stroke: #145c8a; stroke-width: 1.5; }
.ripples { fill: none; stroke: rgb(170 230 255 / 0.5); stroke-width: 3; }

.dusk { fill: rgb(10 10 36 / 0.3); }
.barrier { stroke: #d9cdb8; stroke-width: 5; stroke-linecap: butt; }
.stripes { stroke: var(--red); stroke-dasharray: 13.15; }
.sortie { color: #ffb3a3; }

.weave { fill: none; stroke: #b4701e; stroke-width: 4; stroke-dasharray: 2 7; }
.elder { stroke-width: 1.5; }
