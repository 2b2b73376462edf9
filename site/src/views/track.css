.track { display: flex }

.name-cell {
  position: sticky;
  left: 0;
  z-index: 5;
  flex: none;
  width: calc(var(--name-width) - 12px);
  margin-right: 12px;
  padding: 5px 2px 0 0;
  background: var(--card);
}

.name {
  display: flex;
  align-items: center;
  justify-content: start;
  gap: 4px;
  width: 100%;
  height: 42px;
  padding: 0 6px;
  border-radius: 12px;
  font-weight: 800;
}

.name[aria-pressed="true"] { background: color-mix(in srgb, var(--coat) 28%, transparent); box-shadow: inset 0 0 0 2px var(--coat); color: inherit }

/* The empty slots are drawn by the background, so that the lane is one thing to tap. */
.lane {
  position: relative;
  display: flex;
  width: calc(var(--beats) * var(--cell));
  height: 72px;
  padding-top: 6px;
  background: radial-gradient(circle, var(--border) 3px, transparent 4px) 0 6px / var(--cell) 36px repeat-x;
}

.tile {
  position: relative;
  display: grid;
  place-items: center;
  flex: none;
  width: calc(var(--cell) - 4px);
  height: 36px;
  margin: 0 2px;
  padding: 0 0 3px;
  border-radius: 9px;
  background: var(--fill);
  box-shadow: inset 0 -3px 0 rgb(0 0 0 / 0.16);
  color: var(--ink);
  cursor: grab;
  transition: translate 0.12s;
}

.tile :global(svg) { width: 21px; height: 21px }
.tile[aria-pressed="true"] { outline: 2.5px solid var(--foreground); outline-offset: -1px }
.tile.marked[aria-pressed="true"]::before { inset: 1.5px }

.tile.lifted { opacity: 0.25 }
.tile.making-room { translate: var(--cell) }

.landing {
  position: absolute;
  top: 6px;
  left: calc(var(--at) * var(--cell) + 2px);
  width: calc(var(--cell) - 4px);
  height: 36px;
  border: 2.5px dashed var(--primary);
  border-radius: 9px;
  background: color-mix(in srgb, var(--primary) 15%, var(--card));
}

.lane:has(.landing) :global(.bands) { opacity: 0.3 }

.caret {
  position: absolute;
  top: 4px;
  left: calc(var(--at) * var(--cell) - 2px);
  width: 4px;
  height: 40px;
  border-radius: 2px;
  background: var(--primary);
  pointer-events: none;
  animation: blink 1.2s ease-in-out infinite;
}

@keyframes blink { 50% { opacity: 0.25 } }

/* It stays beside the dancer's name as the timeline scrolls. */
.invitation {
  position: sticky;
  left: calc(var(--name-width) + 8px);
  display: flex;
  align-items: center;
  margin: 0 0 0 8px;
  width: calc(8 * var(--cell) - 8px);
  max-width: calc(100cqw - var(--name-width) - 28px);
  height: 36px;
  padding-left: 6px;
  background: var(--card);
  color: var(--muted-foreground);
  line-height: 18px;
  pointer-events: none;
}

.bulb {
  position: absolute;
  z-index: 2;
  top: 3px;
  left: calc(var(--at) * var(--cell) - 2px);
  width: calc(var(--size) * var(--cell) + 4px);
  height: 42px;
  border: 3px solid var(--bulb);
  border-radius: 12px;
  pointer-events: none;
  animation: glow 1.4s ease-in-out infinite;
}

.bulb :global(svg) {
  position: absolute;
  top: -13px;
  right: -12px;
  width: 22px;
  max-width: none;
  height: 22px;
  padding: 3px;
  border-radius: 50%;
  background: var(--bulb);
  color: var(--ink);
}

@keyframes glow { 50% { box-shadow: 0 0 12px 4px var(--bulb) } }

@media (max-width: 599px) {
  .name { flex-direction: column; justify-content: center; gap: 0; height: 58px; padding: 0; font-size: 0.75rem }
}
