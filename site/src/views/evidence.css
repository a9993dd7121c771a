header { display: flex; flex-wrap: wrap; align-items: center; justify-content: space-between; gap: .75rem }
h2 { margin: 0 }

.sides { display: grid; grid-template-columns: repeat(auto-fit, minmax(min(16rem, 100%), 1fr)); gap: 1rem 2rem }
.from-them { --side: var(--received) }
.to-siblings { --side: var(--given) }
.with-others { --side: var(--muted-foreground) }

h3 { padding-bottom: .35rem; border-bottom: 2px solid var(--side); color: var(--side); font-size: .95rem }
h3 + .hint { padding-top: .6rem }

ul { margin: 0; padding: 0; list-style: none }
li { display: flex; gap: .6rem; padding-top: .6rem }
li :global(svg) { flex: none; margin-top: .15rem; color: var(--mood) }
li > div { flex: 1; min-width: 0; overflow-wrap: anywhere }
small { display: block; color: var(--muted-foreground) }
.worth { color: var(--side); font-weight: 600 }

.left-out summary { color: var(--muted-foreground); font-weight: 400 }

/* The three choices don't fit a phone's card on one line each. */
@media (width < 26rem) {
  .segmented { width: 100%; height: auto }
  .segmented button { flex: 1 1 auto; height: auto; padding-block: .25rem; white-space: normal }
}
