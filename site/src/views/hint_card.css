.hint {
  display: flex;
  flex: 1 1 400px;
  align-items: center;
  gap: 8px;
  min-height: 56px;
  padding: 2px 8px 2px 10px;
  border-radius: 12px;
  background: var(--muted);
  color: var(--muted-foreground);
  font-size: 0.8rem;
  line-height: 1.25;
}

.hint.found { background: light-dark(#fff3b8, #453a12); box-shadow: inset 0 0 0 2px var(--bulb); color: var(--foreground) }
.hint > :global(svg) { flex: none; width: 24px; height: 24px }
.found > :global(svg) { fill: var(--bulb) }
p { flex: 1; margin: 0 }
strong { font-weight: 800 }
.choices { display: flex; flex: none; gap: 5px }
.choices button { font-weight: 700 }
.mend, .mend:hover { border-color: transparent; background: var(--bulb); color: var(--ink) }

@media (min-width: 1340px) and (max-width: 1549px), (min-width: 740px) and (max-width: 879px) {
  .choices { display: grid; grid-template-rows: 23px 23px; grid-auto-flow: column; gap: 2px }
  .choices button { height: auto; min-height: 0; padding-block: 0; font-size: 0.78rem }
  .choices .icon { grid-row: span 2 }
}

/* Without room between the palette and the tools, it gets a row of its own. */
@media (max-width: 1339px) {
  .hint { order: 1; flex-basis: 100%; min-height: 40px; font-size: 0.88rem }
}

/* Here the tools have gone under the palette, and it fits beside them. */
@media (min-width: 740px) and (max-width: 879px) {
  .hint { order: 0; flex-basis: 400px; min-height: 56px; font-size: 0.8rem }
}

@media (max-width: 599px) {
  .hint { flex-wrap: wrap; align-content: center; gap: 2px 8px; min-height: 100px }
  .choices { justify-content: end; width: 100% }
}

@media (min-width: 1700px) {
  .hint { padding-inline: 14px; font-size: 0.95rem }
}
