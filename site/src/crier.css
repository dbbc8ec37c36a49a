.crier {
  position: relative;
  width: fit-content;
  margin: 1rem auto 0;
  padding: 0.35rem 0.9rem;
  border-radius: 6px 4px 8px 4px;
  font-style: italic;
  font-weight: 700;
  line-height: 1.3;
  text-align: center;
}

span.hint, .reason { color: #ffe08a; }
button.hint { min-height: 2rem; margin-left: 0.7rem; }
.way-back { display: inline-block; margin-inline: 0.3rem; }
.urgent { background: var(--red); color: white; }

/* Room for two lines keeps the buttons below from jumping. */
@media (max-width: 54rem) {
  .crier { display: grid; place-items: center; width: auto; min-height: 3.1rem; margin-top: 0.75rem; font-size: 0.9rem; }
  .way-back { display: contents; }
}
