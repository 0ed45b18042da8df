/* The notebook narrows to leave the picture 240 pixels, and goes below it once it can't. */
.page {
  display: grid;
  grid-template: minmax(0, 1fr) / minmax(0, 1fr) min(22.5rem, 100% - 240px);
  height: 100dvh;
  color: var(--ink);
}

main {
  position: relative;
  overflow: hidden;
}

.whereabouts {
  position: absolute;
  inset: 1rem auto auto 1rem;
  max-width: 15rem;
  pointer-events: none;
}

.whereabouts h2 {
  font-size: 1.5rem;
}

.whereabouts p {
  color: var(--faded-ink);
  font: italic 0.9rem/1.3 var(--font-heading);
}

.notices {
  position: absolute;
  inset: 3rem 1rem auto auto;
  max-width: min(22rem, 100% - 2rem);
}

@media (orientation: portrait), (max-width: 559px) {
  .page {
    grid-template: 56dvh minmax(0, 1fr) / minmax(0, 1fr);
  }
}

/* That would leave the notebook a slit to scroll in, so here the whole page scrolls. */
@media (max-width: 559px) and (max-height: 420px) {
  .page {
    grid-template-rows: 12rem auto;
    height: auto;
  }
}

@media (max-width: 820px), (max-height: 520px) {
  main {
    font-size: 0.8rem;
  }

  .whereabouts {
    inset: 0.5rem auto auto 0.5rem;
    max-width: none;
    padding: 0.3rem 0.7rem;
  }

  .whereabouts h2 {
    font-size: 1.1rem;
  }

  .whereabouts p {
    display: none;
  }
}
