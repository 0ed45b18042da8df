.atlas {
  position: relative;
  max-width: 24rem;
  margin-inline: auto;
}

svg {
  display: block;
  width: 100%;
}

path {
  fill: none;
  stroke: var(--hoop);
  stroke-width: 0.9;
}

path.high {
  stroke-width: 0.6;
  stroke-dasharray: 1.6 1.2;
}

.stop {
  position: absolute;
  display: grid;
  place-items: center;
  width: 12%;
  aspect-ratio: 1;
  translate: -50% -50%;
}

.stop span {
  width: 1.5rem;
  border: 1px dashed var(--faded-ink);
  border-radius: 50%;
  color: var(--faded-ink);
  background: var(--paper);
  line-height: 1.4rem;
  text-align: center;
}

.stop button, .stop :global(canvas) {
  width: 100%;
  aspect-ratio: 1;
  padding: 0;
  border-radius: 50%;
  object-fit: cover;
}

.stop button[aria-current=location] {
  box-shadow: 0 0 0 3px var(--ink);
}

/* The marks lie over a stop's edge, and a press goes through them. */
.stop small {
  position: absolute;
  border: 1px solid var(--ink);
  border-radius: 1rem;
  color: var(--ink);
  font: 700 0.68rem/0.95rem var(--font-sans);
  text-align: center;
  pointer-events: none;
}

.home {
  top: 82%;
  padding: 0 0.3rem;
  background: white;
}

.star {
  inset: -0.3rem -0.3rem auto auto;
  width: 1.1rem;
  background: #ffd84d;
}

p {
  color: var(--faded-ink);
}
