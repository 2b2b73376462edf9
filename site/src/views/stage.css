.stage {
  position: relative;
  flex: 1;
  min-height: 0;
  overflow: hidden;
  border-radius: 18px;
  background: radial-gradient(ellipse at 50% 45%, #5b3bb5, #271765 75%);
}

/* The curtains hang at the panel's edges, whatever shape it is. */
.stage::before, .stage::after {
  content: "";
  position: absolute;
  z-index: 1;
  top: 0;
  width: 11%;
  height: 44%;
  background: repeating-linear-gradient(90deg, #b3204f 0, #ec4a78 9px, #b3204f 18px);
  box-shadow: 0 2px 14px rgb(0 0 0 / 0.45);
}

.stage::before { left: 0; border-bottom-right-radius: 100% }
.stage::after { right: 0; border-bottom-left-radius: 100% }

.stage > svg { position: absolute; inset: 0; width: 100%; height: 100%; overflow: visible }

.boards { fill: #1e1250 }
.floor { fill: #fff1d6; stroke: #e8b96a; stroke-width: 5; stroke-linejoin: round }
.checkers { fill: #f6dcaa }
.wire { fill: none; stroke: #150b3d; stroke-width: 2 }
.bulb { opacity: 0.45; transition: opacity 0.2s }
.bulb.glowing { opacity: 1 }

.route, .trail { fill: none; stroke: color-mix(in srgb, var(--coat) 85%, black); stroke-linecap: round; stroke-linejoin: round }
.route { stroke-width: 2; opacity: 0.35 }
.trail { stroke-width: 6 }

.shadow { fill: var(--ink); opacity: 0.2 }
.pointer { fill: var(--coat); stroke: var(--ink); stroke-width: 2; stroke-linejoin: round }
.sparks { fill: none; stroke: #ff4f8b; stroke-width: 4; stroke-linecap: round }

text { fill: white; stroke: var(--ink); stroke-width: 4; stroke-linejoin: round; paint-order: stroke; font-size: 17px; font-weight: 800; text-anchor: middle }
