.square {
  position: absolute;
  left: calc(100% * var(--column) / var(--columns));
  top: calc(100% * var(--row) / var(--rows));
  width: calc(100% / var(--columns));
  height: calc(100% / var(--rows));
  min-height: 0;
  padding: 0;
  border: 0;
  border-radius: 18%;
  background: none;
  cursor: pointer;
  transition: none;
  -webkit-tap-highlight-color: transparent;
}

.square:focus-visible { outline: 3px solid white; outline-offset: -3px; }
.square svg { display: block; width: 100%; height: 100%; overflow: visible; pointer-events: none; }
.lead[aria-pressed="true"] { cursor: default; }
.lead[aria-pressed="false"]:hover { box-shadow: inset 0 0 0 3px var(--cream); }

.disc { fill: none; stroke: white; stroke-width: 4; transition: scale 0.15s; }
.disc circle { fill: var(--dye); stroke: var(--cream); stroke-width: 2.5; }
.foothold:hover .disc { scale: 1.25; }
.consequence circle { fill: var(--night); stroke: var(--cream); stroke-width: 3; }

.beacon { fill: none; stroke: var(--yellow); stroke-width: 15; stroke-dasharray: 5 11.75; stroke-linecap: butt; animation: turn 8s linear infinite; }
@keyframes turn { to { rotate: 1turn; } }

@media (forced-colors: active) {
  .lead[aria-pressed="true"] { box-shadow: inset 0 0 0 3px var(--yellow), inset 0 0 0 5px var(--ink); }
  .square:focus-visible { outline-offset: 0; }
}
