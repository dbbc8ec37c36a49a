.lettering { display: block; position: relative; }
.lettering svg { display: block; height: 1.2em; max-width: 100%; overflow: visible; }

.brush { fill: none; stroke-linecap: round; stroke-linejoin: round; }
.brush-shade { stroke: var(--shade, var(--ink)); stroke-width: 4; translate: 1px 1.4px; }
.brush-body { stroke: currentColor; stroke-width: 3.4; }

.brush-streak {
  stroke: rgb(255 255 255 / 0.55);
  stroke-width: 0.55;
  stroke-dasharray: 7 2 1.5 9 4 6;
  translate: -0.7px -0.5px;
}
