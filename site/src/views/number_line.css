.above, .below { position: relative; height: 2.1rem; color: var(--muted-foreground) }
.theirs { color: var(--received) }
.ours { color: var(--given) }

.pin { position: absolute; inset-block: 0; translate: -50%; font-size: .85rem; white-space: nowrap; transition: left .3s }
.pin::after { content: ""; position: absolute; left: 50%; translate: -50%; border: 7px solid transparent }
.above .pin::after { bottom: -4px; border-top: 9px solid }
.below .pin { padding-top: .85rem }
.below .pin::after { top: -4px; border-bottom: 9px solid }

ol {
  display: flex;
  margin: 0;
  padding: 0;
  list-style: none;
  background: linear-gradient(var(--border) 0 0) center / 100% 2px no-repeat;
}
li { flex: 1 1 0; min-width: 0; display: flex; justify-content: center }
li span { padding: .2rem .6rem; border: 1px solid var(--border); border-radius: 1rem; background: var(--sheet); font-size: .85rem }
.avoided span { border-style: dashed; color: var(--muted-foreground); text-decoration: line-through }
.chosen span { z-index: 1; border-color: var(--foreground); background: var(--foreground); color: var(--sheet); font-weight: 600 }

@media (width < 40rem) {
  li span { padding-inline: .2rem; font-size: .68rem }
  .above, .below { height: 3.2rem }
  .pin { font-size: .75rem; text-align: center }
  .pin b { display: block }
}

@media (prefers-reduced-motion) {
  .pin { transition: none }
}
