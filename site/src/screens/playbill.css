.playbill { display: grid; gap: 1.1rem; justify-items: center; text-align: center }
.playbill .booth { max-width: max(30rem, (100dvh - 25rem) * 1.88) }

h1 { font-size: clamp(2rem, 5vw, 3.4rem); color: var(--gold); text-shadow: 0 3px 0 #8e1629 }
h1 small {
  font-size: 0.5em;
  font-style: italic;
  font-weight: 400;
  color: var(--paper);
  text-shadow: none;
}
hgroup p { margin: 0.3rem auto 0; max-width: none; font-size: 1.1rem; color: var(--paper) }

.cast {
  display: grid;
  grid-template-columns: repeat(4, 1fr);
  margin: 0;
  padding: 0.4rem 0;
  list-style: none;
  background: var(--paper);
}
.cast li {
  margin: 0;
  color: var(--ink);
  font-size: clamp(0.75rem, 2.4vw, 1.05rem);
  font-weight: 700;
}

.box-office, fieldset { display: flex; flex-flow: row wrap; gap: 0.7rem; justify-content: center }
fieldset { margin: 0; padding: 0; border: 0 }

.ticket {
  display: flex;
  align-items: center;
  gap: 0.6rem;
  margin: 0;
  padding: 0.5rem 0.9rem;
  border: 2px dashed var(--mauve);
  border-radius: 8px;
  text-align: start;
  cursor: pointer;
}
.ticket :is(strong, small) { display: block; color: inherit }
.ticket:hover { border-color: var(--gold) }
.ticket:has(:checked) {
  border-color: var(--red);
  background: var(--paper);
  color: var(--ink);
  color-scheme: light;
}

.casebook {
  width: 62rem;
  max-width: calc(100vw - 1.5rem);
  padding: clamp(1rem, 3vw, 1.8rem);
  border: 3px solid var(--gold);
  border-radius: 14px;
  background: var(--night);
  color: var(--paper);
}
.casebook :global(.record) { margin-top: 0.6rem; padding-top: 0; border-top: 0 }
.close { display: flex; margin-inline-start: auto }

@media (prefers-reduced-motion: no-preference) {
  .booth :global([data-puppet]) { animation: bob 0.9s ease-in-out infinite alternate }
  .booth :global([data-puppet]:nth-child(even)) { animation-delay: -0.9s }
}

@media (max-width: 44rem) {
  .box-office, fieldset { flex-direction: column; width: 100% }
}
