canvas {
  position: absolute;
  inset: 0;
  width: 100%;
  height: 100%;
  outline-offset: -4px;
  cursor: grab;
  touch-action: none;
}

canvas.inviting {
  cursor: pointer;
}

.sight {
  position: absolute;
  display: grid;
  justify-items: center;
  gap: 0.15rem;
  width: max-content;
  padding: 0.35rem 0.7rem 0.5rem;
  translate: -50% calc(-100% - 12px);
  pointer-events: none;
}

.sight::after {
  content: "";
  position: absolute;
  top: 100%;
  border: 8px solid transparent;
  border-top-color: var(--paper);
}

.sight.below {
  translate: -50% 28px;
}

.sight.below::after {
  inset: auto auto 100%;
  rotate: 180deg;
}

.sight p {
  margin: 0;
}

.sight strong {
  font: 700 1.05rem var(--font-heading);
}

.sight em {
  margin-left: 0.25rem;
  color: var(--faded-ink);
  font-size: 0.78rem;
}
