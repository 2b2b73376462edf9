.studio { display: flex; flex-direction: column; height: 100dvh; min-height: min-content; padding: 0 14px 14px }

.rooms {
  display: grid;
  grid-template: minmax(310px, 1fr) auto / minmax(0, 2fr) minmax(600px, 3fr);
  flex: 1;
  gap: 12px;
}

/* The top row takes the height that's left, however long the program is. */
.rooms > :global(*):not(.editor) { contain: size }

.theater { display: flex; flex-direction: column; gap: 8px }
.editor { grid-column: 1 / -1; padding: 10px 12px 4px }
.shelf { display: flex; flex-wrap: wrap; gap: 8px 12px; margin-bottom: 8px }

@media (max-width: 999px) {
  .studio { height: auto; padding: 0 8px 12px }
  .rooms { display: flex; flex-direction: column }
  .rooms > :global(*):not(.editor) { contain: none }
  .theater { height: min(58vw + 48px, max(245px, 100dvh - 780px)) }
}

@media (max-width: 639px) {
  .rooms { gap: 8px }
  .theater { height: min(58vw + 48px, max(220px, 100dvh - 600px)) }
}

@media (max-width: 599px) {
  .studio { --name-width: 60px }
  .editor { padding-inline: 8px }
}
