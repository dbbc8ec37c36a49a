/* A pale edge lifts him off the red earth. */
.thief { filter: drop-shadow(0 0 1px var(--cream)) drop-shadow(0 0 0.5px var(--cream)); }
