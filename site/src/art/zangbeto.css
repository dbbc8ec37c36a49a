.shadow { fill: rgb(20 8 20 / 0.35); }
.raffia { transform-origin: 0 30px; animation: sway 1.6s ease-in-out infinite alternate; }
.tier { fill: var(--straw); stroke: #3a1d12; stroke-width: 0.8; }
.tier-1, .tier-4 { fill: var(--dye); }
.tier-3 { fill: color-mix(in srgb, var(--straw), #b5651d 30%); }
.strands { fill: none; stroke: rgb(50 15 10 / 0.3); stroke-width: 1; }

.sheen, .wind { fill: none; animation: whirl 1.3s linear infinite; }
.spin-counterclockwise :is(.sheen, .wind) { animation-direction: reverse; }
.sheen { stroke: rgb(255 248 215 / 0.55); stroke-width: 17; stroke-linecap: butt; stroke-dasharray: 1.5 6 1 9 2.5 10; }
.wind { stroke: rgb(255 243 214 / 0.6); stroke-width: 2; stroke-dasharray: 26 8 4 22; }

.spin-mark { stroke: white; stroke-width: 2.5; fill: none; }
.spin-mark circle { fill: var(--dye); stroke: var(--cream); stroke-width: 2; }

@keyframes whirl { to { stroke-dashoffset: 60; } }
@keyframes sway { from { rotate: -1.5deg; } to { rotate: 1.5deg; } }
