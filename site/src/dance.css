/* A ribbon trails from the hem, like one long stroke of a loaded brush. */
.ribbon { fill: none; stroke: var(--dye); stroke-width: 3; translate: -5px 20px; }
.bristle-0 { stroke: var(--straw); }
.bristle-5 { stroke: var(--cream); stroke-width: 1.5; stroke-dasharray: 120 9 40 14; }

.footprints { fill: none; stroke: var(--yellow); stroke-width: 6; stroke-dasharray: 5 15; }
