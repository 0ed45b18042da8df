canvas {
  position: absolute;
  inset: 0;
  width: 100%;
  height: 100%;
  outline-offset: -4px;
  cursor: grab;
  touch-action: none;
}

canvas.inviting {
  cursor: pointer;
}
