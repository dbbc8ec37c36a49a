.notice {
  display: flex;
  flex-direction: column;
  gap: 0.6rem;
  width: min(68rem, 100vw - 0.75rem);
  max-width: none;
  max-height: calc(100dvh - 1.5rem);
  overflow: hidden;
}

.notice::backdrop { background: rgb(8 10 34 / 0.75); }
.heading { display: flex; align-items: center; gap: 1rem; margin: 0; }
.heading h2 { flex: 1; min-width: 0; margin: 0; font-size: 2.2rem; color: var(--red); }
.contents { margin: 0; padding: 0.3rem; overflow-y: auto; }
