.hint {
  display: flex;
  flex: none;
  align-items: center;
  gap: 10px;
  min-height: 50px;
  margin-top: 8px;
  padding: 4px 8px 4px 12px;
  border-radius: 12px;
  background: var(--muted);
  color: var(--muted-foreground);
  font-size: 0.88rem;
  line-height: 1.3;
}

.hint.found { background: light-dark(#fff3b8, #453a12); box-shadow: inset 0 0 0 2px var(--bulb); color: var(--foreground) }
.hint > :global(svg) { flex: none; width: 24px; height: 24px }
.found > :global(svg) { fill: var(--bulb) }
p { flex: 1; margin: 0 }
strong { font-weight: 800 }
.choices { display: flex; flex: none; gap: 5px }
.choices button { font-weight: 700 }
