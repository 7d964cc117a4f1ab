ol { display: grid; grid-template-columns: repeat(4, minmax(0, 1fr)); margin: 0; padding: 0 }

li {
  --tone: var(--mint);
  position: relative;
  display: grid;
  margin: 0;
  padding: 0.45rem 1rem 0.55rem;
  line-height: 1.3;
  white-space: nowrap;
}

li + li { border-left: 1px solid var(--line) }
.hard { --tone: var(--coral) }
.risky { --tone: var(--gold) }
.now { background: color-mix(in srgb, var(--tone) 10%, transparent) }
strong { display: flex; align-items: center; gap: 0.35rem; color: var(--tone) }
small { color: var(--muted-foreground); font-size: 0.76rem }
.elapsed { position: absolute; bottom: 0; left: 0; height: 3px; background: var(--tone) }

@media (width < 66rem) {
  li { padding-inline: 0.45rem }
}

@media (width < 38rem) {
  .detail { display: none }
  strong { gap: 0.2rem; font-size: 0.76rem }
}
