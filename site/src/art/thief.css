/* The thief in white has no blue, even in the shine of his hair. */
.outfit-0 :global(.head .comb) { stroke: #a39c94; }
