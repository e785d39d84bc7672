.conversation { display: grid; gap: 1rem }
.conversation button { min-width: 12.5rem }

.log {
  display: flex;
  flex-direction: column;
  gap: 0.7rem;
  height: clamp(14rem, 100dvh - 17rem, 28rem);
  padding-top: 2rem;
  overflow-y: auto;
  scrollbar-width: thin;
  mask-image: linear-gradient(transparent, black 2rem);
}

.earlier { opacity: 0.7 }
.reply {
  align-self: end;
  padding: 0.4rem 1rem;
  border-radius: 1rem 1rem 0.2rem;
  background: #563a60;
  font-style: italic;
}
