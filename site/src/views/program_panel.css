.program { display: flex; flex-direction: column; min-height: 0; padding: 10px 12px 12px }
.program > header { display: flex; align-items: center; gap: 12px; margin: 0 4px 8px }
.program > header > * { white-space: nowrap }
h2 { margin: 0; font-size: 1.05rem; font-weight: 800 }

.places { flex: 1; margin: 0; font-size: 0.85rem; font-weight: 700 }
.tag { padding: 3px 8px; border: 2px dashed var(--foreground); border-radius: 10px }

/* The header keeps its height, so that choosing a loop doesn't move the lines from under a finger. */
.times { display: flex; gap: 6px; margin-block: -6px }
.times button { height: 34px; min-height: 0; padding: 0 10px; border-radius: 10px; background: var(--loop); color: white; font-size: 0.8rem; font-weight: 800 }
.times ~ .score .gauge { display: none }

.score { display: flex; align-items: center; gap: 10px; margin: 0 }
.score strong { color: var(--primary-text); font-size: 1.05rem; font-weight: 800 }
.gauge { width: 110px; height: 12px; overflow: hidden; border-radius: 6px; background: var(--border) }
.gauge span { display: block; height: 100%; border-radius: 6px; background: var(--primary); transition: width 0.4s }

.pages {
  display: grid;
  grid-template: minmax(0, 1fr) / repeat(3, minmax(128px, 1fr)) minmax(0, 1.9fr);
  flex: 1;
  gap: 8px;
  min-height: 0;
}

.scripts { display: contents }

.script {
  display: flex;
  flex-direction: column;
  border-radius: 12px;
  background: color-mix(in srgb, var(--coat) 14%, transparent);
}

h3 { display: flex; align-items: center; gap: 6px; margin: 0; font-size: 0.95rem; font-weight: 800 }
.script h3 { height: 34px; flex: none; padding: 2px 8px 0 }
.scroller { min-height: 0; padding: 5px 6px 0; overflow: auto; scrollbar-width: thin }
.scroller::after { content: ""; display: block; height: 8px }

.routines {
  display: flex;
  flex-wrap: wrap;
  align-items: start;
  align-content: start;
  gap: 8px;
  overflow: auto;
  scrollbar-width: thin;
}

.note { margin: 0 2px; color: var(--muted-foreground); font-size: 0.85rem }

.routines .note {
  display: grid;
  place-items: center;
  align-content: center;
  gap: 4px;
  width: 100%;
  height: 100%;
  margin: 0;
  padding: 16px 24px;
  border: 2px dashed var(--border);
  border-radius: 12px;
  text-align: center;
}

.routines .note :global(svg) { width: 28px; height: 28px }

/* A script has only one dancer, so in a narrow column their picture gives way to the words. */
@media (max-width: 1499px) {
  .script :global(.riders) { opacity: 0 }
  .script :global(.line)::after { display: none }
  header:has(.tag) .gauge, header:has(.times) :is(h2, .subject) { display: none }
}

@media (max-width: 999px) {
  .pages { flex: none; height: 210px }
}

/* On a phone the program is above the stage, which keeps its place by the tools and the timeline.
   The next script shows its edge, to invite a swipe. */
@media (max-width: 639px) {
  .program { order: -1; padding: 8px 8px 6px }
  .program > header { gap: 6px; height: 28px; margin: 0 2px 6px }
  .pages { grid-template-columns: minmax(0, 1.15fr) minmax(0, 1fr); height: 208px }
  .scripts { display: flex; gap: 4px; overflow-x: auto; scroll-snap-type: x mandatory; scrollbar-width: none }
  .script { flex: 0 0 clamp(100% - 40px, 150px, 100% - 20px); min-width: 0; scroll-snap-align: center }
  .routines .note { padding: 4px 8px }
  .gauge, .subject, header:has(.tag) h2 { display: none }
  .times { gap: 4px }
  .times button { width: 76px; padding: 0 2px; font-size: 0.75rem; line-height: 1.1; text-align: center; white-space: normal }
  header:has(.times) .tag { padding-inline: 4px; font-size: 0.75rem }
  header:has(.times) .score { font-size: 0.75rem; line-height: 1.1; text-align: end }
  header:has(.times) .score strong { display: block; font-size: 0.9rem }
}

@media (max-width: 379px) {
  .times ~ .score { display: none }
}
