.studio { display: flex; flex-direction: column; height: 100dvh; padding: 0 14px 14px }
.rooms { display: grid; grid-template: minmax(0, 1fr) auto / minmax(0, 2fr) minmax(600px, 3fr); flex: 1; gap: 12px; min-height: 0 }
.theater { display: flex; flex-direction: column; gap: 8px }
.editor { grid-column: 1 / -1; padding: 10px 12px 4px }
.shelf { display: flex; flex-wrap: wrap; gap: 6px 12px; margin-bottom: 10px }
