/* A drag on the tank doesn't scroll, so it leaves 88 px of the window's height. Wherever the page
   is scrolled to, half of that is above it or below it, which is enough for a finger. */
canvas {
  display: block;
  width: min(100%, (100svh - 88px) * 960 / 560);
  aspect-ratio: 960 / 560;
  margin-inline: auto;
  cursor: crosshair;
  touch-action: none;
  user-select: none;
}
