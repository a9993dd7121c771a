.circles { columns: 20rem; gap: 1rem }
.circle { display: grid; gap: 1rem; margin-bottom: 1rem; break-inside: avoid }
.kin { margin-bottom: -.5rem; color: var(--primary-text); font-size: .8rem; font-weight: 600 }

article header { display: flex; align-items: center; gap: .5rem; margin-bottom: .3rem }
h2 { flex: 1; min-width: 0; margin: 0; font-size: 1.1rem; overflow-wrap: anywhere }
h2 small { margin-inline-start: .5rem; color: var(--muted-foreground); font: 400 .8rem var(--font-sans) }

.bar { display: grid; grid-template-columns: 4rem 1fr 5.5rem; align-items: center; gap: .5rem; font-size: .85rem }
.bar[data-direction=received] { color: var(--received) }
.bar[data-direction=given] { color: var(--given) }
.bar b { text-align: end; font-variant-numeric: tabular-nums }
.track { display: flex; height: .45rem; border-radius: 1rem; background: var(--paper) }
.track span { border-radius: inherit; background: currentColor }
