.adviser { display: grid; grid-template-columns: 22rem minmax(0, 1fr); gap: 1.5rem; align-items: start }
.answer { display: grid; grid-template-columns: minmax(0, 1fr); gap: 1.5rem }

.question header { display: flex; align-items: baseline; justify-content: space-between; gap: .5rem }
.question h1 { margin: 0; font-size: 1.4rem }
.glance { color: var(--primary-text); font: 600 1.4rem var(--font-heading); font-variant-numeric: lining-nums }

.occasions { display: grid; grid-template-columns: 1fr 1fr; gap: .4rem; margin: 0; padding: 0; border: 0 }
.occasions button { justify-content: start; padding-inline: .6rem; font-weight: 400 }
.occasions button :global(svg) { color: var(--mood) }
.occasions button[aria-pressed=true] {
  box-shadow: inset 0 0 0 1.5px var(--mood);
  background: color-mix(in srgb, var(--mood) 12%, var(--sheet));
  color: var(--foreground);
}

.verdict {
  display: flex;
  align-items: center;
  gap: 2rem;
  padding: 1.5rem 2rem;
  border-radius: 12px;
  background: color-mix(in srgb, var(--mood) 11%, var(--sheet));
}
.verdict-words { flex: 1; display: grid; gap: .75rem; justify-items: start; min-width: 0 }
.eyebrow { color: var(--mood); font-weight: 600; overflow-wrap: anywhere }
.amount { font: 600 clamp(2.4rem, 5vw, 4rem) / 1 var(--font-heading); font-variant-numeric: lining-nums }
.reasons { font-size: 1rem }

.etiquette { display: grid; grid-template-columns: auto 1fr; gap: .15rem .9rem; margin: 0 }
.etiquette dt { font-size: inherit; color: var(--mood); font-weight: 600 }
.etiquette dd { margin: 0 }

@media (width < 60rem) {
  .adviser { grid-template-columns: minmax(0, 1fr) }
}

@media (width < 44rem) {
  .verdict { flex-direction: column; gap: 1rem; padding: 1.25rem }
}
