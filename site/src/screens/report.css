.report { display: grid; grid-template-columns: minmax(0, 1fr); gap: 1.4rem }

.summary {
  display: flex;
  flex-wrap: wrap;
  align-items: center;
  gap: 1rem 2rem;
  padding-top: 0.5rem;
}
hgroup { flex: 99 1 24rem }
h1 { color: var(--gold); font-size: clamp(1.7rem, 4vw, 2.2rem) }
h1:focus { outline: none }
hgroup p { margin-top: 0.3rem; color: var(--paper); font-size: 1.1rem }

.totals { display: grid; flex: 1 1 26rem; grid-template-columns: repeat(4, 1fr); gap: 0.6rem }
.totals div {
  display: flex;
  flex-direction: column-reverse;
  justify-content: start;
  padding: 0.5rem 0.2rem;
  border-radius: 10px;
  background: var(--verdict);
  color: var(--ink);
  text-align: center;
}
.totals dt { color: inherit; font-size: 0.95rem; line-height: 1.2 }
.totals dd {
  font-size: 2.4rem;
  font-variant-numeric: lining-nums;
  font-weight: 700;
  line-height: 1.1;
}

.replay :global([role=tablist]) {
  display: grid;
  grid-template-columns: repeat(auto-fit, minmax(5.4rem, 1fr));
  gap: 0.35rem;
  margin-bottom: 0.6rem;
  overflow: visible;
  border: 0;
  box-shadow: none;
}
.replay :global([role=tab]) {
  display: block;
  height: auto;
  margin: 0;
  padding: 0;
  border: 0;
  border-radius: 8px;
  box-shadow: none;
  outline-offset: 2px;
}
.replay :global([role=tabpanel]) { margin: 0; padding: 0 }
.answer {
  display: block;
  padding: 0.55rem 0;
  border: 2px solid var(--verdict);
  border-radius: 8px;
  color: var(--verdict);
  font-size: 0.92rem;
  font-weight: 700;
  text-align: center;
}
.answer:hover { background: #fff2 }
.replay :global([aria-selected=true]) .answer { background: var(--verdict); color: var(--ink) }

.next { display: flex; flex-wrap: wrap; justify-content: center; gap: 0.8rem }
