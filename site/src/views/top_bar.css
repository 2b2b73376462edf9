.top { display: flex; flex-wrap: wrap; align-items: center; justify-content: space-between; gap: 4px 12px; padding: 7px 0 7px 4px }

/* The title takes two lines before the bar takes another row, which would push a phone's tools down. */
h1 { flex: 1 1 8em; max-width: max-content; margin: -4px 0; font-size: 1.25rem; font-weight: 800; line-height: 1.05 }
h1 span { display: inline-flex; align-items: center; gap: 6px; color: var(--primary-text) }
h1 :global(svg) { width: 20px; height: 20px; stroke-width: 3 }

.dances { max-width: 100%; overflow-x: auto; scrollbar-width: none }
.dances .choice { flex: none; font-weight: 700; white-space: nowrap }

.extras { display: flex }
.extras button { padding-inline: 10px; font-weight: 700 }
.extras .remove { color: light-dark(#b3202c, #ff8f98) }

@media (max-width: 1499px) {
  .remove span { display: none }
}

@media (max-width: 1300px) {
  .words-if-room, .say :global(svg) { display: none }
}

@media (max-width: 999px) {
  .dances { order: 1 }
}

@media (max-width: 599px) {
  h1 { font-size: 1rem }
  .top { column-gap: 0 }
  .extras button { padding-inline: 8px }
  .extras .say { padding-inline: 4px; font-size: 0.78rem }
  .dances { width: 100% }
  .dances .choice { flex: 1 1 auto; height: auto; min-height: 40px; padding-inline: 6px; font-size: 0.78rem; line-height: 1.1; white-space: normal }
}
