.timeline { container-type: inline-size; overflow-x: auto; scroll-padding-inline: var(--name-width) var(--cell); scrollbar-width: thin }
.sheet { position: relative; width: calc(var(--name-width) + var(--beats) * var(--cell) + 20px); user-select: none }
.ruler-row { display: flex; height: 28px }
.corner { position: sticky; left: 0; z-index: 5; flex: none; width: calc(var(--name-width) - 12px); margin-right: 12px; background: var(--card) }
.ruler { position: relative; display: flex; border-radius: 8px; background: var(--muted) }

.ruler span {
  width: var(--cell);
  color: var(--muted-foreground);
  font-size: 0.75rem;
  font-weight: 700;
  line-height: 28px;
  text-align: center;
}

/* The slider sticks out by half of its thumb at each end, so that the thumb's middle is on the beat. */
.ruler input {
  position: absolute;
  inset: 0 -12px;
  width: auto;
  max-width: none;
  height: 100%;
  min-height: 0;
  margin: 0;
  padding: 0;
  border: 0;
  opacity: 0;
  appearance: none;
  cursor: ew-resize;
  touch-action: pan-y;
}

.ruler input::-webkit-slider-thumb { width: 24px; height: 28px; appearance: none }
.ruler input::-moz-range-thumb { width: 24px; height: 28px; border: 0 }

.playhead {
  position: absolute;
  z-index: 4;
  top: 0;
  bottom: 0;
  left: calc(var(--name-width) - 1.5px);
  width: 3px;
  border-radius: 2px;
  background: var(--playhead);
  translate: calc(var(--time) * var(--cell));
  pointer-events: none;
}

.playhead::before {
  content: "";
  position: absolute;
  top: 2px;
  left: -8.5px;
  width: 20px;
  height: 20px;
  border-radius: 50% 50% 3px;
  background: var(--playhead);
  rotate: 45deg;
}

.sheet:has(input:focus-visible) .playhead::before { outline: 3px solid var(--foreground) }
