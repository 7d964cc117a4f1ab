.genes { display: flex; flex-wrap: wrap; gap: 0 0.9rem; font-size: 0.8rem }
.pips { color: hsl(var(--hue) 85% 74%); letter-spacing: 1px }
