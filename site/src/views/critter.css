.coat, .limb, .white, .drawn { stroke: var(--ink); stroke-width: 2.2; stroke-linecap: round; stroke-linejoin: round }
.coat { fill: var(--coat) }
.limb { fill: color-mix(in srgb, var(--coat) 70%, white) }
.white { fill: white }
.drawn { fill: none; stroke-width: 1.9 }
.dark { fill: var(--ink) }
.pink { fill: #ff7fa8; opacity: 0.8 }
.tummy { fill: white; opacity: 0.5 }
.spots { stroke: color-mix(in srgb, var(--coat) 65%, black); stroke-width: 9; stroke-linecap: round }
.portrait { flex: none; width: var(--portrait, 28px); height: auto }
.tail { fill: none; stroke: var(--ink); stroke-width: 11; stroke-linecap: round }
.tail.fur { stroke: color-mix(in srgb, var(--coat) 70%, white); stroke-width: 6.6 }
