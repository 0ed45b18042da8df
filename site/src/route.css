.route {
  display: flex;
  flex-wrap: wrap;
  gap: 3px;
}

.crossing {
  padding: 0 0.45rem;
  border: 1.5px solid var(--hoop);
  border-radius: 1rem;
  color: white;
  background: var(--hoop);
  font: 600 0.72rem/1.5 var(--font-sans);
  white-space: nowrap;
}

.half-high {
  border-style: dashed;
  color: var(--hoop);
  background: white;
}
