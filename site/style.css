@import "stet/look";

@palette { color: #c92a20 }

/* The sign painter's tins. */
:root {
  --night: #12163a;
  --ink: #1c1226;
  --cream: #fff3d6;
  --yellow: #ffc928;
  --red: #cf2c22;
  --green: #0f8253;
  --blue: #1b5fbd;
  --sky: #8fdcf0;
  --pink: #f7a8b8;
  --font-sans: "Trebuchet MS", "Segoe UI", "Liberation Sans", sans-serif;
  --font-size: 1rem;
}

body {
  min-height: 100dvh;
  background: radial-gradient(120% 90% at 35% 45%, #262c6b, var(--night) 70%) var(--night);
  color: var(--cream);
}

/* The grounds that portraits are painted on. */
.backdrop-0 { background: #a6e0a0; }
.backdrop-1 { background: var(--sky); }
.backdrop-2 { background: var(--yellow); }
.backdrop-3 { background: var(--pink); }

svg { stroke-linecap: round; stroke-linejoin: round; }
:where(.outlined) { stroke: var(--ink); stroke-width: 2.2; }

.shop-barber { --shop: #b3201c; --shop-tint: #ffb9a8; }
.shop-tailor { --shop: #0f7a4e; --shop-tint: #b2e8a8; }
.shop-phones { --shop: #174f9f; --shop-tint: #a5e0f5; }
.shop-studio { --shop: #5b2fa8; --shop-tint: #dcc4ff; }

.spin-clockwise { --straw: #efbd55; --dye: #c81e6a; }
.spin-counterclockwise { --straw: #ead9a0; --dye: #0b8a6c; }

@media (prefers-reduced-motion: reduce) {
  * { animation: none !important; }
}
