.run { height: var(--run-height); }
