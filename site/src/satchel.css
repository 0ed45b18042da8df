.satchel {
  position: relative;
  display: grid;
  padding-block: 0.7rem 0.9rem;
  border-block: 1px solid var(--rule);
}

p {
  margin: 0;
}

.score {
  display: flex;
  flex-wrap: wrap;
  justify-content: space-between;
  column-gap: 0.5rem;
}

/* The longest of these fits on one line, so the buttons below them stay put. */
#lying, #held {
  color: var(--faded-ink);
  font-size: 0.8rem;
}

button {
  margin-top: 0.4rem;
}

@media (orientation: portrait), (max-height: 520px) {
  .satchel {
    padding: 0;
    border: 0;
  }

  button {
    margin-top: 0.2rem;
  }
}
