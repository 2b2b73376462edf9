.routine {
  flex: 1 1 130px;
  max-width: 100%;
  padding: 0 6px 8px;
  border-radius: 12px;
  background: color-mix(in srgb, var(--tint) 12%, transparent);
}

header {
  position: sticky;
  z-index: 3;
  top: 0;
  display: flex;
  align-items: center;
  min-height: 32px;
  margin: 0 -6px 7px;
  padding: 0 4px 0 7px;
  border-radius: 12px 12px 0 0;
  background: var(--tint);
  color: white;
}

h3 { flex: 1; min-width: 0; margin: 0 }
.title { display: flex; align-items: center; gap: 3px; max-width: 100%; height: auto; padding: 0; color: inherit; font-size: 0.9rem; font-weight: 800 }
.title span { min-width: 0; line-height: 1; text-align: start; white-space: normal; overflow-wrap: break-word }
.title :global(svg) { flex: none; width: 12px; height: 12px; opacity: 0.8 }

.use {
  display: grid;
  place-items: center;
  flex: none;
  width: 24px;
  height: 24px;
  min-height: 0;
  padding: 0;
  border-radius: 8px;
  background: white;
  color: var(--tint);
  cursor: grab;
}

.use :global(svg) { stroke-width: 3 }
