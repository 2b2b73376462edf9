ol { display: grid; gap: 3px; margin: 0; padding: 0; list-style: none }
li { margin: 0; animation: appear 0.25s ease-out }

@keyframes appear { from { opacity: 0; scale: 0.85 } }

.line {
  position: relative;
  display: flex;
  align-items: center;
  justify-content: start;
  gap: 5px;
  width: 100%;
  height: 25px;
  min-height: 0;
  padding: 0 4px 0 6px;
  border-radius: 7px;
  background: var(--fill);
  color: var(--ink);
  font-size: 0.82rem;
  font-weight: 700;
  white-space: nowrap;
}

.line > :global(svg) { flex: none; width: 15px; height: 15px }
.call { background: var(--tint); color: white }

.top { border-bottom-left-radius: 0; background: var(--loop); color: white }
.loop > ol { padding: 3px 0 3px 3px; border-left: 8px solid var(--loop) }

.foot {
  display: flex;
  align-items: center;
  gap: 3px;
  height: 20px;
  padding: 0 3px 0 8px;
  border-radius: 0 7px 7px 7px;
  background: var(--loop);
}

.instruction { position: relative }
.lit .line { box-shadow: 0 0 0 2px var(--card), 0 0 0 4.5px var(--playhead); z-index: 1 }

.riders { position: absolute; z-index: 2; top: -3px; right: 0; display: flex; pointer-events: none; --portrait: 25px }
.rider { display: flex; margin-left: -6px }

.count {
  padding: 0 5px;
  border-radius: 8px;
  background: color-mix(in srgb, var(--coat) 75%, white);
  color: var(--ink);
  font-size: 0.68rem;
  font-weight: 800;
  line-height: 15px;
  white-space: nowrap;
}
