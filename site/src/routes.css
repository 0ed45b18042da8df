.entries {
  display: grid;
  gap: 2px;
  margin: 0 -0.4rem;
  padding: 0;
  list-style: none;
}

li {
  display: grid;
  grid-template-columns: 4.6rem 1fr auto;
  align-items: center;
  gap: 0.7rem;
  margin: 0;
  padding: 0.4rem;
  border-radius: 0.6rem;
}

li.here {
  background: #ece1c3;
}

h3 {
  margin: 0;
  font-size: 1.05rem;
}

.lying {
  margin: 0 0 0.15rem;
  color: var(--faded-ink);
  font-size: 0.8rem;
}

.missing {
  margin-top: 0.6rem;
  padding: 0.8rem;
  border: 1.5px dashed var(--rule);
  border-radius: 0.6rem;
  color: var(--faded-ink);
  font: italic 0.95rem/1.35 var(--font-heading);
}
