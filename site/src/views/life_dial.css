figure { margin: 0 }
svg { display: block; width: 100%; max-width: 24rem; margin: 0 auto }
figcaption { color: var(--muted-foreground); font-size: 0.76rem; text-align: center }
.rim { fill: var(--night) }
path { fill: currentColor; fill-opacity: 0.03; stroke: var(--line); transition: fill-opacity 0.6s }
text { fill: currentColor; font-size: 11.5px; opacity: 0.7; text-anchor: middle }
.now path { fill-opacity: 0.16 }
.now text { font-weight: 700; opacity: 1 }
polyline { fill: none; stroke: currentColor; stroke-linecap: round; stroke-width: 2.4 }
.tip { fill: #fff; stroke: #fff4; stroke-width: 7 }
.ended { fill: #789; stroke: none }

/* On a phone, the meters and buttons come first, so that they're close to the tank. */
@media (width < 56rem) {
  figure { order: 1 }
}
