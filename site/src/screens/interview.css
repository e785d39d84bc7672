.statement { display: grid; gap: 1rem }

h2:focus { outline: none }
h2 small {
  display: block;
  color: var(--red);
  font-size: 0.95rem;
  font-variant: small-caps;
  font-weight: 700;
  letter-spacing: 0.06em;
}

.lineup {
  display: grid;
  grid-auto-flow: column;
  grid-auto-columns: minmax(0, 1fr);
  gap: 0.8rem;
  margin: 0;
  padding: 0;
  border: 0;
}
.lineup label {
  position: relative;
  display: grid;
  grid-template: auto 1fr / 100%;
  place-items: stretch;
  gap: 0;
  margin: 0;
  overflow: hidden;
  border: 3px solid var(--mauve);
  border-radius: 12px;
  background: var(--sky);
  cursor: pointer;
  transition: translate 0.15s;
}
.lineup label:hover { border-color: var(--gold) }
.lineup label:has(:checked) {
  border-color: var(--gold);
  background: var(--paper);
  translate: 0 -5px;
}
.lineup label:has(:focus-visible) { outline: 3px solid var(--paper); outline-offset: 2px }
.lineup input {
  position: absolute;
  inset: 0;
  width: 100%;
  height: 100%;
  margin: 0;
  opacity: 0;
  cursor: inherit;
}
.lineup :global(.likeness) { width: 100%; height: 9.5rem; margin-top: 0.5rem }
.lineup span {
  padding: 0.45rem 0.2rem;
  background: var(--aubergine);
  color: var(--paper);
  font-size: 1.05rem;
  font-weight: 700;
  text-align: center;
}
.lineup :checked ~ span { background: var(--gold); color: var(--ink) }

.sources { display: grid; grid-template-columns: repeat(3, 1fr); gap: 0.8rem }
.sources button { padding-inline: 0.4rem }

@media (max-width: 64rem) {
  .lineup :global(.likeness) { height: 6rem }
  .sources { grid-template-columns: 1fr 1fr }
  .sources button:last-child { grid-column: span 2 }
}

@media (max-width: 44rem) {
  .statement { gap: 0.7rem }
  .lineup { grid-auto-flow: row; grid-template-columns: 1fr 1fr }
}
