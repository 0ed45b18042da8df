.trail {
  position: absolute;
  inset: auto 0.6rem 1rem;
  display: flex;
  flex-wrap: wrap;
  align-items: center;
  justify-content: center;
  gap: 0.4rem 0.9rem;
  width: fit-content;
  margin-inline: auto;
  outline: none;
}

.trail:not(:has(button)) {
  pointer-events: none;
}

#behind, #ahead {
  display: flex;
  align-items: center;
  gap: 0.5rem;
  color: var(--faded-ink);
  white-space: nowrap;
}

p {
  margin: 0;
  text-align: center;
}

/* On a small screen each chip shrinks to an arrow and a letter, so the slip doesn't cover the hoops. */
@media (max-width: 820px), (max-height: 520px) {
  .trail {
    bottom: 0.5rem;
    gap: 0.25rem 0.5rem;
    max-width: calc(100% - 1.2rem);
    padding: 0.35rem 0.6rem;
  }

  .trail:has(#ahead) #behind {
    display: none;
  }

  /* The chips take a second row, and if they've less room than this, the button goes below. */
  #behind, #ahead {
    flex: 1 1 12rem;
    max-width: max-content;
  }

  .trail :global(.crossing) {
    padding: 0 0.25rem;
    font-size: 0;
  }

  .trail :global(.crossing::before) {
    content: var(--arrow) var(--initial);
    font-size: 0.72rem;
  }

  button {
    flex: none;
  }
}
