canvas {
  display: block;
  width: 100%;
  aspect-ratio: 960 / 560;
  cursor: crosshair;
  touch-action: none;
  user-select: none;
}
