/* The cells' width depends on the window's height and the panel beside them, so it's asked here. */
ol {
  container-type: inline-size;
  display: grid;
  grid-template-columns: repeat(4, minmax(0, 1fr));
  margin: 0;
  padding: 0;
}

li {
  --tone: var(--mint);
  position: relative;
  display: grid;
  align-content: start;
  margin: 0;
  padding: 0.45rem 1rem 0.55rem;
  line-height: 1.3;
  overflow-wrap: normal;
}

li + li { border-left: 1px solid var(--line) }
.hard { --tone: var(--coral) }
.risky { --tone: var(--gold) }
.now { background: color-mix(in srgb, var(--tone) 10%, transparent) }
strong { display: flex; align-items: center; gap: 0.35rem; color: var(--tone) }
small { color: var(--muted-foreground); font-size: 0.76rem }
.elapsed { position: absolute; bottom: 0; left: 0; height: 3px; background: var(--tone) }
.days-left { white-space: nowrap }

.tide {
  display: flex;
  align-items: center;
  justify-content: center;
  gap: 0.35rem;
  margin: 0;
  padding: 0.15rem 0;
  border-top: 1px solid var(--line);
  color: var(--muted-foreground);
  font-size: 0.76rem;
}

.high { background: color-mix(in srgb, var(--tide) 16%, transparent); color: var(--tide); font-weight: 600 }

@container (width < 46rem) {
  li { padding-inline: 0.45rem }
}

/* There's room for a second line, so that the tank doesn't move as the words change. */
@container (width < 37rem) {
  small { min-height: 2lh }
  strong { font-size: 0.9rem }
}

@media (width < 38rem) {
  .detail { display: none }
  strong { gap: 0.2rem; font-size: 0.76rem }
}

@container (width < 26rem) {
  li { padding-inline: 0; text-align: center }
  strong { flex-direction: column; gap: 0 }
}
