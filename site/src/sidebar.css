/* app.css has what changes in a small window. */
aside {
  display: flex;
  flex-direction: column;
  gap: 0.9rem;
  padding: 1.1rem 1.2rem;
  overflow-y: auto;
  background: var(--paper);
}

aside > :global(*) {
  flex: none;
}

aside :global([role=tabpanel]) {
  margin: 0;
  padding: 0;
}

h1 {
  font-size: 1.4rem;
}

header p {
  margin: 0.3rem 0 0;
  color: var(--faded-ink);
}

.tally {
  display: grid;
  grid-template-columns: 1fr auto auto;
  gap: 0.3rem;
}

.tally progress {
  grid-column: 1 / 3;
  width: 100%;
}

.tally > :global(button) {
  grid-area: 1 / 3 / 3;
  margin-left: 0.3rem;
}

.openings {
  display: grid;
  grid-template-columns: repeat(3, 1fr);
  gap: 0.35rem;
}

.openings p {
  grid-column: 1 / -1;
  margin: 0;
  color: var(--faded-ink);
}

.openings button {
  min-height: 2rem;
  font-size: 0.8rem;
}

.openings button:hover {
  filter: brightness(0.92);
}

.advice, #hint, .encore {
  display: flex;
  align-items: center;
  justify-content: space-between;
  gap: 0.5rem;
}

.advice {
  flex-wrap: wrap;
  row-gap: 0.2rem;
}

.advice p {
  width: 100%;
  margin: 0;
}

footer {
  margin-top: auto;
}
