.show {
  display: grid;
  gap: 1rem;
  margin-inline: auto;
  max-width: max(24rem, (100dvh - 13rem) * 1.88);
}

.interval {
  position: absolute;
  inset: 50% auto auto 50%;
  translate: -50% -50%;
  rotate: -3deg;
  padding: 0.8rem 2.2rem;
  border: 3px solid var(--ink);
  background: var(--paper);
  color: var(--ink);
  font-size: 2rem;
  font-weight: 700;
  text-align: center;
}
.interval small {
  display: block;
  color: inherit;
  font-size: 1rem;
  font-style: italic;
  font-weight: 400;
}

/* A phone that's held sideways gives its whole height to the stage. */
@media (max-height: 32rem) {
  .show { max-width: calc((100dvh - 4.5rem) * 1.88) }
}

@media (min-width: 34rem), (pointer: fine) {
  .upright-only { display: none }
}
