.ending {
  width: min(36rem, 94vw);
}

h2 {
  font-size: 1.8rem;
}

/* Four to a row, or fewer where the longest name wouldn't fit. */
ol {
  display: grid;
  grid-template-columns: repeat(auto-fill, minmax(max(4rem, 21%), 1fr));
  gap: 0.5rem;
  margin: 1rem 0;
  padding: 0;
  list-style: none;
}

li {
  margin: 0;
  font: italic 0.85rem/1.6 var(--font-heading);
  text-align: center;
}

dl {
  display: flex;
  flex-wrap: wrap;
  gap: 0.6rem 2.2rem;
  margin: 1rem 0 1.4rem;
}

dt {
  color: var(--faded-ink);
}

dd {
  margin: 0;
  font: 700 1.5rem var(--font-heading);
}

footer {
  display: flex;
  flex-wrap: wrap;
  justify-content: end;
  gap: 0.5rem;
}
