.help { width: 36rem }
header { display: flex; align-items: center; justify-content: space-between; gap: 12px }
h2 { margin: 0; font-weight: 800 }
ul { display: grid; gap: 14px; margin: 18px 0; padding: 0; list-style: none }
li { display: flex; gap: 12px }
p { margin: 0 }
.swatch { width: 40px; height: 40px; border-radius: 10px }
.swatch :global(svg) { width: 22px; height: 22px }
