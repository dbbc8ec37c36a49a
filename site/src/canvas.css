.canvas {
  position: relative;
  width: min(100%, max(22rem, (100dvh - 19.5rem) * var(--columns) / var(--rows)));
  aspect-ratio: var(--columns) / var(--rows);
  margin: 1.1rem auto;
  border-radius: 2px;
  background: #171a42;
  box-shadow: 0 0 0 3px var(--ink), 0 0 0 6px var(--yellow);
  user-select: none;
  touch-action: manipulation;
}

.canvas > * { position: absolute; inset: 0; width: 100%; height: 100%; overflow: visible; }
.figures { will-change: transform; pointer-events: none; }
.thief { filter: drop-shadow(0 0 1px var(--cream)); }

[role="grid"] { display: grid; grid-auto-rows: minmax(0, 1fr); }
[role="row"] { display: grid; grid-auto-flow: column; grid-auto-columns: minmax(0, 1fr); }
[role="gridcell"] { position: relative; box-shadow: inset 0 0 0 0.5px rgb(255 243 214 / 0.2); }

[role="gridcell"] button {
  position: absolute;
  inset: 0;
  width: 100%;
  min-height: 0;
  padding: 0;
  border: 0;
  border-radius: 8%;
  background: none;
  cursor: pointer;
  transition: none;
  -webkit-tap-highlight-color: transparent;
}

[role="gridcell"] button:hover { box-shadow: inset 0 0 0 2px var(--cream); }
[aria-selected="true"] button, [aria-selected="true"] button:hover { box-shadow: inset 0 0 0 3px var(--yellow), inset 0 0 0 5px var(--ink); }
[role="gridcell"] button:focus-visible { outline: 3px solid white; outline-offset: 0; }

.brushes { display: grid; grid-template-columns: repeat(21, minmax(0, 1fr)); gap: 0.25rem; min-width: 0; margin: 0; padding: 0.65rem 0.85rem 0.85rem; border: 3px solid var(--ink); }
.brushes legend { float: left; grid-column: 1 / -1; margin: 0; padding: 0; font-size: 0.9rem; font-style: italic; font-weight: 400; }

.brushes label {
  position: relative;
  display: flex;
  align-items: center;
  justify-content: center;
  aspect-ratio: 1;
  overflow: hidden;
  border: 2px solid var(--ink);
  border-radius: 6px;
  background: white;
}

.brushes input { position: absolute; z-index: 1; inset: 0; width: 100%; height: 100%; margin: 0; opacity: 0; cursor: pointer; }
.brushes label:has(:checked) { box-shadow: 0 0 0 3px var(--red); }
.brushes label:has(:focus-visible) { outline: 3px solid #3aa8ff; outline-offset: 3px; }
.swatch { position: absolute; inset: 0; width: 100%; height: 100%; background: #171a42; }
.swatch :global(*) { animation: none; }

@media (max-width: 72rem) {
  .brushes { grid-template-columns: repeat(11, minmax(0, 1fr)); }
}

@media (max-width: 32rem) {
  .brushes { grid-template-columns: repeat(7, minmax(0, 1fr)); }
}

/* The draft is a picture, and its marks are colored to show against it. */
@media (forced-colors: active) {
  .canvas { forced-color-adjust: none; }
  .brushes label:has(:checked) { forced-color-adjust: none; border-color: Canvas; background: Highlight; box-shadow: 0 0 0 3px Highlight; color: HighlightText; }
  .brushes label:has(:focus-visible) { z-index: 1; outline-color: CanvasText; outline-offset: 5px; }
}
