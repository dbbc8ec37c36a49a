.toolbar { display: grid; grid-template-columns: 1fr 1fr; gap: 0.6rem; }

@media (max-width: 54rem) {
  .toolbar { grid-template-columns: repeat(4, 1fr); gap: 0.4rem; }
  .toolbar button { gap: 0.25rem; padding-inline: 0.2rem; font-size: 0.85rem; }
}
