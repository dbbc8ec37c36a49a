.tally { margin: 0 0 0.6rem; }
.quarters { display: grid; grid-template-columns: repeat(auto-fit, minmax(min(25rem, 100%), 1fr)); gap: 0.7rem 2rem; }
h3 { margin: 0 0 0.3rem; font-size: 1.15rem; color: var(--blue); --shade: var(--yellow); }
.heads { display: grid; grid-template-columns: repeat(6, minmax(0, 1fr)); gap: 0.45rem; }
.outskirts .heads { padding-bottom: 0.45rem; }

.entry { position: relative; color: var(--ink); text-align: center; text-decoration: none; transition: rotate 0.15s; }
.entry:hover { rotate: -3deg; }
.picture { display: block; padding-top: 0.15rem; overflow: hidden; border: 2px solid var(--ink); border-radius: 6px; }
.entry[aria-current] .picture { box-shadow: 0 0 0 3px var(--red); }

/* Until its street is solved, a head is only underpainted. */
.entry:not(.solved) .picture { border-color: #b39c72; background: #f3e3bd; }
.entry:not(.solved) .picture :global(svg) { filter: grayscale(1) sepia(1); opacity: 0.4; }

.numeral {
  position: absolute;
  top: -0.2rem;
  left: -0.2rem;
  min-width: 1.4rem;
  padding-inline: 0.2rem;
  border-radius: 0.7rem;
  background: var(--red);
  color: white;
  font-size: 0.8rem;
  font-weight: 700;
  line-height: 1.4rem;
}

.star { position: absolute; top: -0.45rem; right: -0.3rem; line-height: 1; }
.star :global(svg) { width: 1.6rem; height: 1.6rem; fill: var(--yellow); }

.begun {
  position: absolute;
  bottom: 1.35rem;
  left: 50%;
  padding-inline: 0.35rem;
  border: 2px solid var(--ink);
  border-radius: 4px;
  background: var(--yellow);
  font-size: 0.75rem;
  font-weight: 700;
  line-height: 1.3;
  white-space: nowrap;
  translate: -50%;
  rotate: -6deg;
}

.cut { display: block; font-size: 0.72rem; font-style: italic; font-weight: 700; white-space: nowrap; }

.painted { grid-column: 1 / -1; outline: none; }
.painted p { margin: 0; font-style: italic; }
.painted ul { display: grid; grid-template-columns: repeat(auto-fill, minmax(min(17rem, 100%), 1fr)); gap: 0.6rem; margin: 0; padding: 0; }
.painted li { display: flex; align-items: center; gap: 0.5rem; margin: 0; padding: 0.4rem 0.6rem 0.4rem 0.4rem; border: 2px solid #b39c72; border-radius: 8px; }
.painted .entry { display: grid; flex: 1; grid-template-columns: 4rem minmax(0, 1fr); align-items: center; gap: 0.7rem; text-align: start; }
.painted .star { right: auto; left: 2.8rem; }
.painted .begun { bottom: 0.2rem; left: 2rem; }
.street-name { font-style: italic; font-weight: 700; line-height: 1.2; overflow-wrap: anywhere; }

form { display: flex; flex-direction: row; align-items: end; align-self: start; gap: 0.6rem; margin-top: 1.5rem; }
form button { align-self: end; }
input { min-height: 2.75rem; border: 2px solid var(--ink); }

@media (max-width: 32rem) {
  .heads { grid-template-columns: repeat(3, minmax(0, 1fr)); }
}

@media (forced-colors: active) {
  .entry[aria-current] { color: HighlightText; }
  .entry[aria-current] .begun { color: var(--ink); }
}
