@import "stet/look";

@palette { color: #c92a20 }

/* The sign painter's tins. */
:root {
  --night: #12163a;
  --ink: #1c1226;
  --cream: #fff3d6;
  --yellow: #ffc928;
  --red: #cf2c22;
  --green: #0f8253;
  --blue: #1b5fbd;
  --sky: #8fdcf0;
  --pink: #f7a8b8;
  /* Each thief shares his color with his arrow. */
  --first-thief: #fffaf0;
  --second-thief: #2f9bff;
  --font-sans: "Trebuchet MS", "Segoe UI", "Liberation Sans", sans-serif;
  --font-size: 1rem;
}

body {
  min-height: 100dvh;
  background: radial-gradient(120% 90% at 35% 45%, #262c6b, var(--night) 70%) var(--night);
  color: var(--cream);
}

/* An enamel board, with a painted line inside its edge and the marks of a wide brush. */
.signboard {
  padding: 1.1rem 1.25rem;
  border: 3px solid var(--ink);
  border-radius: 10px 6px 12px 7px;
  outline: 2px solid var(--line, var(--red));
  outline-offset: -9px;
  background:
    repeating-linear-gradient(177deg, transparent 0 13px, rgb(255 255 255 / 0.05) 15px 21px, transparent 24px 41px),
    repeating-linear-gradient(2deg, transparent 0 29px, rgb(90 40 0 / 0.03) 31px 38px, transparent 40px 67px),
    var(--board, var(--cream));
  box-shadow: 3px 5px 0 rgb(0 0 0 / 0.35);
  color: var(--ink);
}

/* A button cut from painted tin. */
.tin {
  min-height: 2.75rem;
  border: 2px solid var(--ink);
  border-radius: 8px 5px 9px 5px;
  background: var(--paint, var(--cream));
  box-shadow: inset 0 -4px 0 rgb(0 0 0 / 0.15), 2px 3px 0 rgb(0 0 0 / 0.35);
  color: var(--ink);
  font-style: italic;
  font-weight: 700;
}

.tin.bright { --paint: var(--yellow); }
.tin:hover:enabled { filter: brightness(1.06); rotate: -1deg; }
.tin:active:enabled { translate: 1px 2px; }
.tin:disabled { opacity: 0.45; }
.tin:focus-visible { outline: 3px solid #3aa8ff; outline-offset: 2px; }

/* A question, such as whether to remove a street. */
dialog.confirm { border: 3px solid var(--ink); background: var(--cream); color: var(--ink); overflow-wrap: anywhere; }

/* The grounds that portraits are painted on. */
.backdrop-0 { background: #a6e0a0; }
.backdrop-1 { background: var(--sky); }
.backdrop-2 { background: var(--yellow); }
.backdrop-3 { background: var(--pink); }

svg { stroke-linecap: round; stroke-linejoin: round; }
:where(.outlined) { stroke: var(--ink); stroke-width: 2.2; }

.shop-barber { --shop: #b3201c; --shop-tint: #ffb9a8; }
.shop-tailor { --shop: #0f7a4e; --shop-tint: #b2e8a8; }
.shop-phones { --shop: #174f9f; --shop-tint: #a5e0f5; }
.shop-studio { --shop: #5b2fa8; --shop-tint: #dcc4ff; }

.spin-clockwise { --straw: #efbd55; --dye: #c81e6a; }
.spin-counterclockwise { --straw: #ead9a0; --dye: #0b8a6c; }

@media (prefers-reduced-motion: reduce) {
  *, ::backdrop { animation: none !important; transition: none !important; }
  :hover, :hover .disc { rotate: none !important; scale: none !important; }
}

/* Forced colors drop shadows and backgrounds, so a choice and the focus need marks of the theme's own. */
@media (forced-colors: active) {
  .tin:focus-visible, :is(a, button, input, select, textarea):focus-visible { outline: 3px solid Highlight; outline-offset: 2px; }
  .tin[aria-pressed="true"] { border-color: ButtonText; background: Highlight; box-shadow: none; color: HighlightText; }
}
