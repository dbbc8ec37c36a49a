.page { max-width: 78rem; margin-inline: auto; padding: 0.9rem 1.25rem; background: none; color: inherit; outline: none; }

.masthead { display: flex; align-items: center; gap: 0.6rem; margin-bottom: 0.9rem; }
.masthead h1 { flex: 1; min-width: 0; margin: 0; font-size: 2.5rem; color: var(--yellow); --shade: var(--red); }

main {
  display: grid;
  grid-template: "stage name" auto "stage aside" 1fr / minmax(0, 1fr) 21rem;
  gap: 0.9rem 1.75rem;
}

.name { grid-area: name; }
.stage { grid-area: stage; padding: 6px 6px 0; }
.aside { grid-area: aside; display: grid; align-content: start; gap: 0.9rem; --run-height: 2.75rem; }

/* The page is as tall with the run's button as without, so no scrolling or scrollbar moves the street. */
.spare { padding-bottom: calc(var(--run-height) + 0.9rem); }

@media (max-width: 54rem) {
  .page { padding: 0.5rem 0.4rem 1rem; }
  .masthead { gap: 0.4rem; margin-bottom: 0.5rem; }
  main { grid-template: "name" "stage" "aside" / minmax(0, 1fr); gap: 0.6rem; }
}
