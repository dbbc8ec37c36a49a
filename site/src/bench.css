p, h2 { margin: 0; }

.heading { --board: var(--blue); --line: var(--cream); display: grid; grid-template-columns: minmax(0, 1fr); gap: 0.3rem; color: white; }
.heading h2 { display: flex; justify-content: center; font-size: 1.7rem; color: var(--cream); }
.district { font-size: 0.8rem; font-weight: 700; letter-spacing: 0.08em; text-align: center; text-transform: uppercase; }

.fields { display: grid; grid-template-columns: minmax(0, 1fr) 3.6rem 3.6rem; grid-auto-flow: dense; gap: 0.4rem; }
label { gap: 0.1rem; margin: 0; color: inherit; font-size: 0.85rem; font-weight: 700; }
input, select { width: 100%; min-width: 0; min-height: 2.75rem; border: 2px solid var(--ink); background-color: white; color: var(--ink); font-size: 1rem; }
.objection { grid-column: 1 / -1; padding: 0.25rem 0.5rem; border-radius: 4px; background: var(--red); font-size: 0.85rem; font-weight: 700; }

.fresh-start { display: grid; grid-template-columns: auto minmax(0, 1fr); gap: 0.6rem; }
.fresh-start button { height: auto; padding-inline: 0.6rem; font-size: 0.9rem; line-height: 1.1; }
.fresh-start span { min-width: 0; white-space: normal; overflow-wrap: anywhere; }

.checklist { line-height: 1.3; }
.standing { font-style: italic; font-weight: 700; }
ul { margin: 0.3rem 0 0; padding-left: 1.1rem; font-size: 0.9rem; }
li { margin: 0.15rem 0 0; }
li::marker { color: var(--red); }
.finding { margin-top: 0.7rem; color: var(--blue); font-weight: 700; }
.deeds { display: grid; grid-template-columns: auto auto; gap: 0.5rem; margin-top: 0.7rem; }
.share { grid-column: 1 / -1; }
.deeds button { padding-inline: 0.4rem; font-size: 0.9rem; }

@media (max-width: 54rem) {
  .heading { padding-block: 0.8rem; }
  .heading h2 { font-size: 1.35rem; }
}

/* With forced colors the browser draws its own arrow, beside the room that was left for the look's. */
@media (forced-colors: active) {
  select { padding-inline-end: 0; }
}
