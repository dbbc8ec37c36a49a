textarea { width: 100%; max-height: 40dvh; border: 2px solid var(--ink); background: white; color: var(--ink); font-size: 1rem; word-break: break-all; }
.ways { display: flex; flex-wrap: wrap; align-items: center; gap: 0.6rem; margin-top: 0.8rem; font-style: italic; font-weight: 700; }
