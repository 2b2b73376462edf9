ol { display: grid; grid-template-columns: minmax(0, 1fr); gap: 3px; margin: 0; padding: 0; list-style: none }
li { margin: 0; animation: appear 0.25s ease-out }

@keyframes appear { from { opacity: 0; scale: 0.85 } }

.line {
  position: relative;
  display: flex;
  align-items: center;
  justify-content: start;
  gap: 5px;
  width: 100%;
  height: auto;
  min-height: 25px;
  padding: 2px 4px 2px 6px;
  border-radius: 7px;
  background: var(--fill);
  color: var(--ink);
  font-size: 0.82rem;
  font-weight: 700;
  line-height: 1.1;
  text-align: start;
  white-space: normal;
}

.line > :global(svg) { flex: none; width: 15px; height: 15px }
.words { overflow-wrap: anywhere }
.call { background: var(--tint); color: white }

.top { border-bottom-left-radius: 0; background: var(--loop); color: white }
.loop > ol { padding: 3px 0 3px 3px; border-left: 8px solid var(--loop) }

.loop { position: relative; --foot: 20px }

.loop::before {
  content: "";
  position: absolute;
  inset: auto 0 0;
  height: var(--foot);
  border-radius: 0 7px 7px 7px;
  background: var(--loop);
}

.foot {
  display: flex;
  align-items: center;
  flex-wrap: wrap;
  gap: 2px;
  min-height: var(--foot);
  padding: 2px 2px 2px 6px;
  border-bottom-left-radius: 7px;
  background: linear-gradient(90deg, var(--loop) 8px, transparent 0);
  pointer-events: none;
}

/* A count stays in sight while its loop does, above those of the loops round it. It leaves the
   loop's bar behind, which would make the loop seem to end there. */
.foot:has(.count) { position: sticky; z-index: 2; bottom: 0 }
.loop .loop > .foot { bottom: var(--foot) }
.loop .loop .loop > .foot { bottom: calc(2 * var(--foot)) }
.loop .loop .loop .loop > .foot { bottom: calc(3 * var(--foot)) }

.instruction { position: relative }
.lit .line { box-shadow: 0 0 0 2px var(--card), 0 0 0 4.5px var(--playhead); z-index: 1 }

.riders { position: absolute; z-index: 2; top: -3px; right: 0; display: flex; pointer-events: none; --portrait: 25px }
.rider { display: flex; margin-left: -6px }

.count {
  padding: 0 5px;
  border-radius: 8px;
  background: color-mix(in srgb, var(--coat) 75%, white);
  color: var(--ink);
  box-shadow: 0 0 0 2px var(--loop);
  font-size: 0.68rem;
  font-weight: 800;
  line-height: 15px;
  white-space: nowrap;
}

@media (max-width: 1339px) {
  .call > :global(svg) { display: none }
}

@media (min-width: 1700px) and (min-height: 900px) {
  .line { min-height: 32px; padding-left: 9px; font-size: 1rem }
  .line > :global(svg) { width: 19px; height: 19px }
  .riders { --portrait: 31px }
  .loop { --foot: 25px }
  .count { padding: 0 7px; font-size: 0.85rem; line-height: 19px }
}
