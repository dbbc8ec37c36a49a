.pole-0 { --enamel: var(--cream); }
.pole-1 { --enamel: var(--yellow); }
.pole-2 { --enamel: var(--sky); }

.iron { fill: none; stroke: #2a1622; stroke-width: 3.5; }
.enamel { fill: var(--enamel); }
.pinstripe { fill: none; stroke: var(--red); stroke-width: 2; }
.hand { stroke-width: 1.5; }

.shared-pole { fill: none; }
.bamboo-shadow { stroke: rgb(20 8 20 / 0.18); stroke-width: 5; translate: 9px 13px; }
.bamboo-edge { stroke: var(--ink); stroke-width: 7; }
.bamboo { stroke: var(--enamel); stroke-width: 4.5; }
.bamboo-joints { stroke: var(--ink); stroke-width: 6; stroke-dasharray: 1.5 22; stroke-linecap: butt; }
