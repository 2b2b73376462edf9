.carried {
  position: fixed;
  z-index: 20;
  display: flex;
  align-items: center;
  gap: 3px;
  translate: -20px -44px;
  rotate: -4deg;
  filter: drop-shadow(0 5px 6px rgb(0 0 0 / 0.3));
  pointer-events: none;
}

.swatch { width: 40px; height: 40px; border-radius: 10px }
.swatch :global(svg) { width: 23px; height: 23px }
.leaving .swatch { opacity: 0.6 }

.tag {
  display: flex;
  align-items: center;
  gap: 4px;
  padding: 4px 10px;
  border-radius: 14px;
  background: var(--ink);
  color: white;
  font-size: 0.8rem;
  font-weight: 700;
  white-space: nowrap;
}
