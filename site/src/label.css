/* The label slides to stay in the picture, and its tip stays at the pointer. */
.sight {
  --tip: clamp(100% - var(--room-right), 50%, var(--room-left));

  position: absolute;
  left: var(--room-left);
  display: grid;
  justify-items: center;
  gap: 0.15rem;
  width: max-content;
  max-width: 100%;
  padding: 0.35rem 0.7rem 0.5rem;
  translate: calc(-1 * var(--tip)) calc(-100% - 12px);
  pointer-events: none;
}

.sight::after {
  content: "";
  position: absolute;
  top: 100%;
  left: calc(var(--tip) - 8px);
  border: 8px solid transparent;
  border-top-color: var(--paper);
}

.sight.below {
  translate: calc(-1 * var(--tip)) 28px;
}

.sight.below::after {
  inset-block: auto 100%;
  rotate: 180deg;
}

.sight p {
  margin: 0;
}

.sight strong {
  font: 700 1.05rem var(--font-heading);
}

.sight em {
  margin-left: 0.25rem;
  color: var(--faded-ink);
  font-size: 0.78rem;
}
