.party { display: grid; gap: .4rem; margin: 0; padding: 0; border: 0 }
.stepper { display: flex; align-items: center; gap: .25rem }
.stepper span { flex: 1 }
.stepper output { width: 2rem; text-align: center; font-weight: 600; font-variant-numeric: tabular-nums }

.other-buttons { margin-inline-end: auto }
.form-dialog { width: 36rem }
.wide-form { width: 64rem }
.wide-form form { grid-template-columns: minmax(0, 1fr) }

/* A long preview scrolls behind the buttons. */
.wide-form { padding-bottom: 0; scroll-padding-bottom: 5rem }
.wide-form footer { position: sticky; bottom: 0; z-index: 5; padding-bottom: 1rem; background: var(--popover) }
