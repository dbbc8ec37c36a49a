.runner-0 { --runner: var(--first-thief); }
.runner-1 { --runner: var(--second-thief); }

.trail { fill: none; stroke: var(--runner); stroke-width: 6; stroke-dasharray: 0 20; opacity: 0.55; }
.trail.runner-1 { translate: 8px 8px; opacity: 0.95; }

.arrow { fill: var(--runner); }
.arrow path { animation: beckon 0.7s ease-in-out infinite alternate; }
.arrow.escaping { fill: #ff3322; stroke: white; }
.arrow.escaping path { scale: 1.2; animation-duration: 0.35s; }

@keyframes beckon { to { translate: 0 -4px; } }
