@import "stet/look";

@palette { color: #b5302a; gray: warm }

:root {
  --font-heading: "Iowan Old Style", "Hiragino Mincho ProN", "Yu Mincho", Georgia, "Liberation Serif", serif;
  --radius: 8px;
  --paper: light-dark(#f7f2e8, #191614);
  --sheet: light-dark(#fffdf9, #231f1c);
  --celebration: light-dark(#b5302a, #f08d80);
  --sympathy: light-dark(#3c6e4f, #8fc7a3);
  --condolence: light-dark(#4d4a63, #b6b2d4);
  --received: light-dark(#28578a, #8db8e8);
  --given: light-dark(#8a5f0f, #e0b55e);
}

[data-mood=celebration] { --mood: var(--celebration) }
[data-mood=sympathy] { --mood: var(--sympathy) }
[data-mood=condolence] { --mood: var(--condolence) }

body, .shell { background: var(--paper) }
.shell > header { background: var(--sheet) }
main { width: 100%; max-width: 76rem; margin-inline: auto; padding: 1.5rem }
.card { background: var(--sheet) }
h1, h2 { font-family: var(--font-heading); letter-spacing: 0 }
h2 { font-size: 1.25rem }
.card > h2 { margin-bottom: 0 }
p { margin: 0 }

.brand { font-family: var(--font-heading); font-size: 1.15rem }
.undo { flex-wrap: nowrap; gap: 0 }
.count { min-width: 1.25rem; padding-inline: .3rem; border-radius: 1rem; background: var(--primary); color: var(--primary-foreground); font-size: .75rem; line-height: 1.25rem; text-align: center }
.knot { width: 1.75rem; height: 1.75rem; flex: none }

.screen-title { display: flex; flex-wrap: wrap; align-items: center; justify-content: space-between; gap: .75rem }
.screen-title h1 { margin: 0; font-size: 1.8rem }
.pairs { display: grid; grid-template-columns: repeat(auto-fit, minmax(12rem, 1fr)); gap: 1rem; align-items: start }
.hint { color: var(--muted-foreground); font-size: .875rem }

/* A dialog leaves a strip at the window's foot, and while it's open the newest message keeps to that.
   The strip is there even when it's empty, so that no button moves as a message goes. */
@media screen {
  dialog:modal { inset-block-end: 3.5rem; max-height: calc(100dvh - 5.5rem) }
}

dialog .toasts { --toasts-inset: auto 1rem .25rem auto }
dialog #notices { inset-block-end: .25rem }
dialog .toast ~ .toast { display: none }
dialog .toast, dialog #notices > * { max-height: 4rem; padding-block: .35rem; overflow-y: auto; font-size: .75rem }

/* On a tablet, the bar has room for the screens but not for the page's name too. */
@media (48rem < width < 64rem) {
  .brand span { display: none }
  main { padding-inline: 1rem }
}

@media (width <= 48rem) {
  main { padding: 1rem }
  nav a { position: relative }
  .count { position: absolute; top: .1rem; left: 55% }
}
