.page { max-width: 78rem; margin-inline: auto; padding: 0.9rem 1.25rem; }

.masthead { display: flex; align-items: center; gap: 0.6rem; margin-bottom: 0.9rem; }
.masthead h1 { flex: 1; min-width: 0; margin: 0; font-size: 2.5rem; color: var(--yellow); --shade: var(--red); }
