.notice { margin-bottom: 1rem }
.sample { display: flex; flex-wrap: wrap; align-items: baseline; gap: .1rem .6rem; margin-top: -.5rem; color: var(--muted-foreground) }
