@import "stet/look";

@palette { color: #6d3fd1 }

:root {
  --font-sans: ui-rounded, "SF Pro Rounded", "Nunito", "Varela Round", "Segoe UI", system-ui, sans-serif;
  --font-heading: var(--font-sans);
  --radius: 12px;
  --paper: light-dark(#fdf3df, #17122b);

  /* Pieces are bright in both light and dark, so what's written on them is always this color. */
  --ink: #251a45;
  --playhead: #f0305f;
  --bulb: #ffc61a;
  --loop: light-dark(#4b36a8, #624bd0);

  /* A beat's width on the timeline, and the width of the names beside it. */
  --cell: 40px;
  --name-width: 112px;
}

body { background: var(--paper) }

.move-step { --fill: #6cbcff }
.move-back { --fill: #67dcd8 }
.move-left { --fill: #ffa45c }
.move-right { --fill: #ffd84f }
.move-hop { --fill: #8fdf72 }
.move-twirl { --fill: #c7a4ff }
.move-clap { --fill: #ff93b8 }
.move-wait { --fill: #d5d3df }

.dancer-pip { --coat: #ff9a3d }
.dancer-bo { --coat: #5fcf6b }
.dancer-luna { --coat: #8fb4ff }

/* The routines' colors, which have white words on them. */
.tint-0 { --tint: #0b7f78 }
.tint-1 { --tint: #b0288f }
.tint-2 { --tint: #b8500c }
.tint-3 { --tint: #1c6bc4 }
.tint-4 { --tint: #4d7c0f }
.tint-5 { --tint: #c4183c }
.tint-6 { --tint: #5b6472 }
.tint-7 { --tint: #6e4620 }

.swatch {
  display: inline-grid;
  place-items: center;
  flex: none;
  width: 26px;
  height: 26px;
  border-radius: 7px;
  background: var(--fill);
  color: var(--ink);
}

.swatch svg { color: inherit }

/* The chosen line and its tiles have one border, which shows on dark colors and on light ones. */
.line.chosen::before, .tile.marked::before {
  content: "";
  position: absolute;
  z-index: 1;
  inset: -1px;
  border: 3px solid white;
  border-radius: inherit;
  outline: 3px dashed var(--ink);
  outline-offset: -3px;
  forced-color-adjust: none;
  pointer-events: none;
}

.panel {
  min-width: 0;
  border-radius: 18px;
  background: var(--card);
  box-shadow: 0 0 0 1px light-dark(#eadcbf, #332a55), 0 3px 0 light-dark(#eadcbf, #332a55);
}

/* On a phone, a toast at the bottom would cover the tools. */
@media (max-width: 639px) {
  .toasts { --toasts-inset: 4px 8px auto auto }
}

@media (prefers-reduced-motion: reduce) {
  *, ::before, ::after { animation: none !important; transition: none !important }
}

/* These say what they do by color alone, so they keep it. */
@media (forced-colors: active) {
  .playhead, .caret, .count, .band.now { forced-color-adjust: none }
}
