.wall { fill: var(--shop-tint); }
.fascia { color: var(--cream); }
.fascia rect { fill: var(--shop); }
.rays { stroke: var(--shop); stroke-width: 3; }
.thing { stroke-width: 1.6; }

.mat { fill: var(--shop); fill-opacity: 0.75; stroke: var(--shop-tint); stroke-width: 3.5; stroke-dasharray: 9 8; }
.missing { scale: 1.1; }
.door:not(.returned) .thing * { fill: var(--shop); stroke: var(--shop-tint); }
.returned .mat { fill: var(--shop-tint); fill-opacity: 1; stroke: var(--cream); stroke-dasharray: none; }
.tick { fill: none; stroke: white; stroke-width: 3.5; }

.burst {
  fill: none;
  stroke: var(--yellow);
  stroke-width: 14;
  stroke-dasharray: 4 19;
  stroke-linecap: butt;
  opacity: 0;
}

.missed.returned .missing { animation: land 0.5s ease-out; }
.missed .burst { animation: burst 0.7s ease-out; }

@keyframes land { from { scale: 1.9; rotate: -40deg; } }
@keyframes burst { from { opacity: 1; scale: 0.5; } to { scale: 1.7; } }
