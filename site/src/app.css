.page {
  display: grid;
  height: 100dvh;
  color: var(--ink);
}

main {
  position: relative;
  overflow: hidden;
}

.whereabouts {
  position: absolute;
  inset: 1rem auto auto 1rem;
  max-width: 15rem;
  pointer-events: none;
}

.whereabouts h2 {
  font-size: 1.5rem;
}

.whereabouts p {
  color: var(--faded-ink);
  font: italic 0.9rem/1.3 var(--font-heading);
}
