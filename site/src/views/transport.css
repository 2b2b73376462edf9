.transport { display: flex; align-items: center; gap: 4px }
.play { width: 104px; height: 40px; border-radius: 20px; font-size: 1rem; font-weight: 800 }
.play :global(svg) { fill: currentColor }
.beat { flex: 1; padding-inline: 6px; font-weight: 700; font-variant-numeric: tabular-nums; white-space: nowrap }

@media (max-width: 1199px) {
  .transport { gap: 2px }
  .play { width: 90px }
  .beat { padding-inline: 2px; font-size: 0.8rem; line-height: 1.15; white-space: normal }
  .segmented button { padding-inline: 6px }
}
