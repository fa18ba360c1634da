.watching {
  position: absolute;
  bottom: .75rem;
  left: 50%;
  display: flex;
  align-items: center;
  gap: 1rem;
  width: max-content;
  max-width: calc(100vw - 1.5rem);
  margin: 0;
  padding: .5rem .5rem .5rem 1rem;
  border-radius: .75rem;
  background: var(--paper);
  translate: -50%;
}

/* The cliff makes room for the title, which is beside it or, on a phone, below it. */
.titled { --cliff-middle: 61%; --eye-level: 45% }

@media (width < 44rem) {
  .titled { --cliff-middle: 50%; --eye-level: 18% }
}
