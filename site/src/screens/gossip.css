.conversation { display: grid; gap: 1rem }
.conversation .transport { flex-wrap: wrap; row-gap: 0.6rem }

/* The width is fixed, so that the reply stays under the pointer as its words change, and when the
   excuses go. */
.responses { display: flex; gap: 0.5rem; width: 23.5rem }
.responses .primary { flex: 1 }
.responses .ghost { height: auto }

.log {
  display: flex;
  flex-direction: column;
  gap: 0.7rem;
  height: clamp(14rem, 100dvh - 17rem, 28rem);
  padding-top: 2rem;
  overflow-y: auto;
  scrollbar-width: thin;
  mask-image: linear-gradient(transparent, black 2rem);
}

.earlier { opacity: 0.7 }
.reply {
  align-self: end;
  padding: 0.4rem 1rem;
  border-radius: 1rem 1rem 0.2rem;
  background: var(--plum);
  font-style: italic;
}

@media (max-width: 44rem) {
  .responses { width: 100% }
  .responses button.big, .responses .ghost { padding-inline: 0.6rem }
}
