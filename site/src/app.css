.page {
  display: grid;
  grid-template: minmax(0, 1fr) / minmax(0, 1fr) 22.5rem;
  height: 100dvh;
  color: var(--ink);
}

main {
  position: relative;
  overflow: hidden;
}

.whereabouts {
  position: absolute;
  inset: 1rem auto auto 1rem;
  max-width: 15rem;
  pointer-events: none;
}

.whereabouts h2 {
  font-size: 1.5rem;
}

.whereabouts p {
  color: var(--faded-ink);
  font: italic 0.9rem/1.3 var(--font-heading);
}

.notices {
  position: absolute;
  inset: 3rem 1rem auto auto;
  max-width: min(22rem, 100% - 2rem);
}

@media (orientation: portrait) {
  .page {
    grid-template: 56dvh minmax(0, 1fr) / minmax(0, 1fr);
  }
}

@media (max-width: 820px), (max-height: 520px) {
  main {
    font-size: 0.8rem;
  }

  .whereabouts {
    inset: 0.5rem auto auto 0.5rem;
    max-width: none;
    padding: 0.3rem 0.7rem;
  }

  .whereabouts h2 {
    font-size: 1.1rem;
  }

  .whereabouts p {
    display: none;
  }
}
