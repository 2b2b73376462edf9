.timeline { overflow-x: auto; scroll-padding-inline: calc(var(--name-width) + 60px) 100px; scrollbar-width: thin }
.sheet { position: relative; width: calc(var(--name-width) + var(--beats) * var(--cell) + 20px); user-select: none }
.ruler-row { display: flex; height: 28px }
.corner { position: sticky; left: 0; z-index: 5; flex: none; width: var(--name-width); background: var(--card) }
.ruler { position: relative; display: flex; border-radius: 8px; background: var(--muted) }

.ruler span {
  width: var(--cell);
  color: var(--muted-foreground);
  font-size: 0.75rem;
  font-weight: 700;
  line-height: 28px;
  text-align: center;
}
