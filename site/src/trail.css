/* app.css has what changes in a small window. */
.trail {
  position: absolute;
  inset: auto 0.6rem 1rem;
  display: flex;
  flex-wrap: wrap;
  align-items: center;
  justify-content: center;
  gap: 0.4rem 0.9rem;
  width: fit-content;
  margin-inline: auto;
  outline: none;
}

.trail:not(:has(button)) {
  pointer-events: none;
}

#behind, #ahead {
  display: flex;
  align-items: center;
  gap: 0.5rem;
  color: var(--faded-ink);
  white-space: nowrap;
}

p {
  margin: 0;
  text-align: center;
}
