.palette { display: flex; flex-wrap: wrap; gap: 5px }

.piece {
  display: grid;
  place-items: center;
  align-content: center;
  gap: 1px;
  min-width: 56px;
  height: 54px;
  padding: 0 6px;
  border-radius: 12px;
  background: var(--fill);
  box-shadow: inset 0 -4px 0 rgb(0 0 0 / 0.16);
  color: var(--ink);
  font-size: 0.75rem;
  font-weight: 700;
  white-space: nowrap;
  cursor: grab;
  user-select: none;
}

/* Only the picture moves. A button that did would slide out from under a pointer at its edge. */
.piece :global(svg) { width: 24px; height: 24px; transition: translate 0.1s }
.piece:hover :global(svg) { translate: 0 -2px }
.piece:active :global(svg) { translate: 0 1px }

.tools { display: flex; margin-inline-start: auto }

.tool {
  flex-direction: column;
  gap: 2px;
  height: 54px;
  padding: 0 8px;
  font-size: 0.75rem;
  font-weight: 700;
}

.tool :global(svg) { width: 20px; height: 20px }

@media (max-width: 599px) {
  .palette { display: grid; grid-template-columns: repeat(4, 1fr); width: 100% }
  .tools { justify-content: space-between; width: 100% }
}
