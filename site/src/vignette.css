canvas {
  flex: none;
  width: 2.75rem;
  height: 2.75rem;
}
