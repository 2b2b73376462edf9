.bands { position: absolute; top: 44px; left: 0 }

.band {
  position: absolute;
  top: calc(var(--depth) * 14px);
  left: calc(var(--from) * var(--cell) + 2px);
  display: flex;
  align-items: center;
  justify-content: center;
  gap: 4px;
  width: calc(var(--size) * var(--cell) - 4px);
  height: 13px;
  min-height: 0;
  padding: 0;
  overflow: hidden;
  border-radius: 3px 3px 7px 7px;
  background: color-mix(in srgb, var(--band) 22%, transparent);
  color: color-mix(in srgb, var(--band) 60%, var(--foreground));
  font-size: 0.66rem;
  font-weight: 800;
  line-height: 1;
  white-space: nowrap;
  --band: var(--tint);
}

.band.round { --band: var(--loop) }
.band.now, .band:hover { background: var(--band); color: white }
.band :global(svg) { width: 10px; height: 10px; stroke-width: 3 }
