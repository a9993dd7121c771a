/* Paper and ink keep their colors in dark mode. */
.envelope { flex: none; width: 17rem; max-width: 100%; height: auto; overflow: visible }

[data-cord=red] { --dark: #c42d2a; --pale: #eeedf0; --trim: #c42d2a; --ink: #1d1a18 }
[data-cord=gold] { --dark: #c42d2a; --pale: #e3bd5c; --trim: #d2a53c; --ink: #1d1a18 }
/* A condolence is written in pale ink, as if thinned by tears. */
[data-cord=black] { --dark: #2b2a2e; --pale: #eeedf0; --trim: #b9b7c0; --ink: #6b6970 }

.paper { fill: #fffefb; filter: drop-shadow(0 3px 5px rgb(40 20 10 / .25)) }
.fold { fill: #f5f0e6 }
.trim { stroke: var(--trim); stroke-width: 2.5 }
.ink { fill: none; stroke: var(--ink); stroke-width: 6.5; stroke-linecap: round; stroke-linejoin: round }

.note { fill: var(--tint); stroke: color-mix(in srgb, var(--tint) 60%, #000); stroke-width: .7 }
.note circle { fill: #fbf6e8 }
.note[data-value="10000"] { --tint: #dfc9a0 }
.note[data-value="5000"] { --tint: #d5bfdc }
.note[data-value="1000"] { --tint: #b9d0e2 }

.right { --cord: var(--dark) }
.left { --cord: var(--pale) }
.strand { fill: none; stroke: var(--cord); stroke-linejoin: round }
.layer-1, .layer-3 { stroke: color-mix(in srgb, var(--cord) 62%, #555) }
.layer-1 { stroke-width: 7.4 }
.layer-2 { stroke-width: 6.2 }
.layer-3 { stroke-width: 2.8 }
.layer-4 { stroke-width: 1.6 }

.noshi { fill: #c42d2a }
.noshi-fold { fill: #fff; stroke: #c42d2a; stroke-width: .7; stroke-linejoin: round }
.abalone { stroke: #d2a53c; stroke-width: 2.4 }
.lotus { fill: none; stroke: #d6d4dc; stroke-width: 1.2 }
