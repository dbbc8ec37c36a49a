.board {
  position: relative;
  --shape: calc(var(--columns) / var(--rows));
  width: min(100%, (100dvh - 12px) * var(--shape), max(24rem, (100dvh - 9.75rem) * var(--shape)));
  aspect-ratio: var(--columns) / var(--rows);
  margin-inline: auto;
  scroll-margin: 6px;
  border-radius: 2px;
  background: #171a42;
  box-shadow: 0 0 0 3px var(--ink), 0 0 0 6px var(--yellow), 0 1rem 3rem rgb(0 0 0 / 0.5);
  user-select: none;
  touch-action: manipulation;
}

.board > svg { position: absolute; inset: 0; width: 100%; height: 100%; overflow: visible; }
.moving { will-change: transform; pointer-events: none; }
.halo { fill: rgb(255 220 120 / 0.45); stroke: var(--yellow); stroke-width: 3; }

.still { transition: filter 0.8s; }
.dancing .still { filter: brightness(0.8); }

/* The street is a picture, and its marks are colored to show against it. */
@media (forced-colors: active) {
  .board { forced-color-adjust: none; }
}
