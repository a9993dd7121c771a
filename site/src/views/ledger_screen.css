[data-direction=received] { color: var(--received) }
[data-direction=given] { color: var(--given) }
.direction { font-weight: 600 }

.occasion { display: inline-flex; align-items: center; gap: .6rem }
.occasion :global(svg) { flex: none; color: var(--mood) }
.occasion small { display: block }

.reply { font-weight: 600 }
.reply.muted { color: var(--muted-foreground); font-weight: 400; text-decoration-color: var(--border) }

@media (width < 64rem) {
  .card { padding-inline: .5rem }
}

@media (width < 40rem) {
  .stats { display: flex; flex-wrap: wrap; justify-content: space-between; gap: .75rem }
  .stats dd { font-size: 1.3rem }
}
