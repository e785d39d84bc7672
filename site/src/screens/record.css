.record {
  display: grid;
  grid-template-columns: repeat(auto-fit, minmax(min(100%, 22rem), 1fr));
  gap: 1.6rem 3rem;
  padding-top: 1.6rem;
  border-top: 2px dotted var(--plum);
}
.bars, aside { display: grid; align-content: start; gap: 0.9rem }
h2 { color: var(--gold); font-size: 1.6rem }
.no-cases, .older { color: var(--dusk); font-style: italic }
.luck { max-width: none; padding: 0.7rem 1rem; border-radius: 10px; background: var(--aubergine) }
.luck strong { color: var(--gold) }

.legend {
  display: flex;
  flex-wrap: wrap;
  justify-content: space-between;
  column-gap: 1rem;
  max-width: none;
}
.legend span { color: var(--dusk) }
.bar { display: flex; gap: 3px; height: 1.2rem; margin-top: 0.2rem }
.bar div { border-radius: 4px; background: var(--verdict) }
.bar:not(:has(div)) { border: 1px dashed var(--mauve); border-radius: 4px }
