.encore {
  display: flex;
  flex-wrap: wrap;
  gap: 1rem 1.6rem;
  padding-top: 1.6rem;
  border-top: 2px dotted var(--plum);
}
h2 { width: 100%; color: var(--gold); font-size: 1.6rem }

.player { display: grid; flex: 3 1 32rem; gap: 0.8rem; min-width: 0 }
.unseen {
  position: absolute;
  inset: 0 0 auto;
  max-width: none;
  padding: 0.25rem;
  background: #0d0914e0;
  font-size: clamp(0.8rem, 2vw, 1.05rem);
  font-style: italic;
  text-align: center;
}

.ledger { flex: 1 1 17rem }
.caption { min-height: 4.2em; font-size: 1.25rem; line-height: 1.4 }
ul { display: grid; gap: 0.7rem; margin: 0.7rem 0 0; padding: 0 }
li { display: flex; align-items: center; gap: 0.9rem; margin: 0; color: var(--dusk) }
li strong { display: block; color: var(--paper) }
li :global(.likeness) { width: 4.2rem; border-radius: 50%; background: var(--sky) }
