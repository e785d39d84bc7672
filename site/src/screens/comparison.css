.comparison {
  display: grid;
  gap: 0.9rem;
  padding: clamp(0.7rem, 2vw, 1.3rem);
  border-radius: 14px;
  background: var(--paper);
  color: var(--ink);
}

header {
  display: flex;
  flex-wrap: wrap;
  align-items: center;
  justify-content: space-between;
  gap: 0.5rem;
}
header button { border-color: var(--ink); background: none; color: var(--ink) }
h3 { font-size: 1.35rem }
p { max-width: none }
b {
  display: block;
  color: #74505c;
  font-size: 0.95rem;
  font-variant: small-caps;
  letter-spacing: 0.05em;
}

.pair {
  display: grid;
  grid-template-columns: repeat(auto-fit, minmax(min(100%, 19rem), 1fr));
  gap: 1rem;
}
.clip { overflow: hidden; border: 3px solid var(--ink); border-radius: 10px }
figcaption { margin-top: 0.4rem; color: inherit; font-size: 1.1rem }

/* A highlight has the color of the verdict that swearing to those words would earn. */
.real, .hearsay { --verdict: var(--correct) }
.hearsay.invented { --verdict: var(--planted) }
mark {
  padding: 0 0.25em;
  border-radius: 4px;
  background: var(--verdict);
  color: var(--ink);
  font-weight: 700;
}

.hearsay { padding-top: 0.6rem; border-top: 2px dotted #cdb590; font-size: 1.1rem }
.hearsay p { font-style: italic }
.ruling {
  padding: 0.6rem 1rem;
  border-radius: 8px;
  background: var(--verdict);
  font-size: 1.1rem;
  font-weight: 700;
}
