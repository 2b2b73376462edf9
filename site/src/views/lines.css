ol { display: grid; grid-template-columns: minmax(0, 1fr); gap: 3px; margin: 0; padding: 0; list-style: none }
li { margin: 0; animation: appear 0.25s ease-out }

@keyframes appear { from { opacity: 0; scale: 0.85 } }

.line {
  position: relative;
  display: flex;
  align-items: center;
  justify-content: start;
  gap: 5px;
  width: 100%;
  height: auto;
  min-height: 25px;
  padding: 2px 4px 2px 6px;
  border-radius: 7px;
  background: var(--fill);
  color: var(--ink);
  font-size: 0.82rem;
  font-weight: 700;
  line-height: 1.1;
  scroll-margin-bottom: var(--taken, 0px);
  text-align: start;
  white-space: normal;
  --icon: 15px;
}

.line > :global(svg) { flex: none; width: var(--icon); height: var(--icon) }
.words { overflow-wrap: anywhere }
.call { background: var(--tint); color: white }

.top { border-bottom-left-radius: 0; background: var(--loop); color: white }
.loop > ol { padding: 3px 0 3px 3px; border-left: 8px solid var(--loop) }

/* --taken is the height of the feet that have counts, for this loop and those round it. */
.loop { container-type: inline-size; --foot: 20px; --below: var(--taken, 0px) }
.loop:has(> .foot > .count) > * { --taken: calc(var(--below) + var(--foot)) }

.foot {
  display: flex;
  align-items: center;
  flex-wrap: wrap;
  gap: 2px;
  min-height: var(--foot);
  padding: 2px 2px 2px 6px;
  border-radius: 0 7px 7px 7px;
  background: var(--loop);
  font-size: 0.68rem;
  --counts: 1;
}

.foot:has(> :nth-child(2)) { --counts: 2 }
.foot:has(> :nth-child(3)) { --counts: 3 }

/* A loop's foot stays in sight while it has counts, above the feet of the loops round it. */
.foot:has(.count) { position: sticky; z-index: 2; bottom: var(--below) }

/* A line's words go all at once as they slide under a foot, so that no part of a word is left.
   Nothing moves, so it outranks the rule for reduced motion. */
@supports (animation-timeline: view()) {
  .loop:has(> .foot > .count) .words {
    animation: under-a-foot linear !important;
    animation-timeline: view(0px var(--taken)) !important;
    animation-range: entry calc(-1 * var(--taken)) entry 100% !important;
  }
}

@keyframes under-a-foot { from, to { scale: 0 } }

.instruction { position: relative; --portrait: 25px }
.lit .line { box-shadow: 0 0 0 2px var(--card), 0 0 0 4.5px var(--playhead); z-index: 1 }

.riders { position: absolute; z-index: 2; bottom: 0; right: 0; display: flex; pointer-events: none }
.rider { display: flex; margin-left: -6px }

/* A lit line leaves room for the faces after its words, or under them if it's too narrow for that. */
.lit .line { flex-wrap: wrap; row-gap: 6px }
.lit .words { max-width: calc(100% - var(--icon) - 5px) }
.lit .line::after { content: ""; width: calc(var(--faces) * (var(--portrait) - 6px) - 3px); height: calc(var(--portrait) - 4px) }

/* Counts squeeze up to share one row. "2 of 3" is about 3.3em wide. */
.count {
  --room: calc((100cqw - 8px) / var(--counts) - 2px);
  padding: 0 clamp(1px, (var(--room) - 3.3em) / 2, 0.48em);
  border-radius: 8px;
  background: color-mix(in srgb, var(--coat) 75%, white);
  color: var(--ink);
  font-size: min(1em, (var(--room) - 2px) / 3.3);
  font-weight: 800;
  line-height: 15px;
  white-space: nowrap;
}

@media (max-width: 1339px) {
  .call > :global(svg) { display: none }
  .call { --icon: -5px }
}

@media (min-width: 1700px) and (min-height: 900px) {
  .line { min-height: 32px; padding-left: 9px; font-size: 1rem; --icon: 19px }
  .instruction { --portrait: 31px }
  .loop { --foot: 25px }
  .foot { font-size: 0.85rem }
  .count { line-height: 19px }
}
