.owed { display: flex; flex-wrap: wrap; align-items: center; gap: .75rem 1.5rem; border-inline-start: 4px solid var(--mood) }
.owed > div { flex: 1 1 15rem; display: grid; gap: .25rem; min-width: 0; overflow-wrap: anywhere }

h2 { margin: 0; display: flex; align-items: center; gap: .5rem; font-size: 1.1rem }
h2 :global(svg) { flex: none; color: var(--mood) }

.due { display: flex; align-items: center; gap: .5rem }
.cost { font: 600 1.6rem / 1.1 var(--font-heading); font-variant-numeric: lining-nums }
