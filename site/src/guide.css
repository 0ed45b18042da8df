h3 {
  font-size: 1.05rem;
}

dl {
  display: grid;
  grid-template-columns: auto 1fr;
  gap: 0.3rem 0.8rem;
}

dt {
  white-space: nowrap;
}

dt, dd {
  margin: 0;
}
