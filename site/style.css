@import "stet/look";

@palette { color: #14708f; gray: warm }

:root {
  --font-heading: "Iowan Old Style", "Palatino Linotype", Palatino, Georgia, serif;
  --paper: light-dark(#faf4e6, #1d1a16);
  --sheet: light-dark(#fffdf8, #28241e);
  --rule: light-dark(#e6dbc3, #453e33);
  --water: light-dark(#aadcee, #1f5d75);
  --brass: #f3c44f;
  --spill: #c62f22;
  --met: #2c7a3f;
}

body { background: var(--paper) }

/* A scroll bar that came and went with a spill's row would move the grid (steady.stet). */
html { overflow-y: scroll }

/* White text can be read on each of these. Red is kept for spills. */
.farmer-0 { --farmer: #b4580f }
.farmer-1 { --farmer: #2760b8 }
.farmer-2 { --farmer: #8a3fa8 }
.farmer-3 { --farmer: #0c7c74 }
.farmer-4 { --farmer: #b8357c }
.farmer-5 { --farmer: #667512 }
.farmer-6 { --farmer: #55627a }
.farmer-7 { --farmer: #7d5236 }

/* Its rings are drawn inside its box, so that they cover nothing beside it. */
.gauge {
  position: relative;
  display: grid;
  place-content: center;
  width: 1.6rem;
  max-width: 100%;
  aspect-ratio: 1;
  border-radius: 1rem;
  background: var(--brass);
  box-shadow: inset 0 0 0 1.5px #8a6410;
  color: #35260a;
  font-size: 0.85rem;
  font-weight: 700;
  line-height: 1;
}

/* The three states differ in shape as well as in color. */
.gauge.met { border-radius: 5px; background: var(--met); box-shadow: inset 0 0 0 1.5px white; color: white }
.gauge.exceeded { box-shadow: inset 0 0 0 2px var(--spill), inset 0 0 0 3px white }

/* A high-contrast theme takes away backgrounds and shadows, so what's drawn by them is drawn again
   in the theme's own colors. A reading is ringed, a match is solid, and too much has two rings. */
@media (forced-colors: active) {
  .gauge { forced-color-adjust: none; background: Canvas; box-shadow: inset 0 0 0 1.5px CanvasText; color: CanvasText }
  .gauge.met { background: CanvasText; box-shadow: inset 0 0 0 1.5px Canvas; color: Canvas }
  .gauge.exceeded { box-shadow: inset 0 0 0 1px CanvasText, inset 0 0 0 2px Canvas, inset 0 0 0 3px CanvasText }
}
