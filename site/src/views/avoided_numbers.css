ul { display: grid; gap: .5rem; margin: 0; padding: 0; list-style: none }
li { display: flex; align-items: center; gap: .75rem }
li b {
  min-width: 2.25rem;
  padding: .3rem .6rem;
  border: 1px dashed var(--primary-text);
  border-radius: 2rem;
  color: var(--primary-text);
  font: 600 1.15rem / 1.3 var(--font-heading);
  font-variant-numeric: lining-nums;
  text-align: center;
}
.effect { flex: 1 }

.add { display: flex; flex-direction: row; align-items: end; gap: .5rem }
.add label { flex: 1; min-width: 0 }
.add button { align-self: end }
