.portrait { justify-content: space-between }
header { display: flex; align-items: start; justify-content: space-between }
.doing { font: italic 1rem var(--font-heading); text-align: center }
.prospect { min-height: 2lh; color: var(--muted-foreground); font-size: 0.82rem; line-height: 1.125rem; text-align: center }
.ready { color: var(--tide) }
.reading { display: flex; justify-content: space-between; font-size: 0.85rem; font-variant-numeric: tabular-nums }
.track { position: relative; height: 7px; margin-top: 0.3rem; border-radius: 4px; background: var(--line) }
.fill { display: block; height: 100%; border-radius: 4px; background: var(--gold) }
.met { background: var(--mint) }
.stress .fill { background: var(--coral) }
.notch { position: absolute; inset-block: -3px; width: 2px; background: #fff }
.care { display: grid; grid-template-columns: 3fr 2fr 2fr; gap: 0.5rem; margin-top: 0.3rem }

/* The icons go above the words, so that all three fit in one row of the narrowest panel. */
.care button { flex-direction: column; gap: 0; min-height: 2.6rem; padding: 0.15rem 0.25rem 0 }

/* The longest status takes two lines here, and the buttons mustn't move under a finger. */
@media (width < 24rem) {
  .doing { min-height: 2lh }
}
