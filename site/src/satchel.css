/* app.css has what changes in a small window. */
.satchel {
  position: relative;
  display: grid;
  grid-template-columns: 3fr 4fr;
  gap: 0.4rem;
  padding-block: 0.7rem 0.9rem;
  border-block: 1px solid var(--rule);
}

p {
  margin: 0;
}

.score, button {
  grid-column: 1 / -1;
}

.score {
  display: flex;
  flex-wrap: wrap;
  justify-content: space-between;
  column-gap: 0.5rem;
}

/* The longest of these is no taller than a drawing, so the buttons below them stay put. */
#lying, #held {
  display: flex;
  align-items: center;
  gap: 0.3rem;
  min-height: 2.75rem;
  color: var(--faded-ink);
  font-size: 0.8rem;
  line-height: 1.125;
}
