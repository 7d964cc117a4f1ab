header {
  display: flex;
  flex-wrap: wrap;
  align-items: center;
  justify-content: space-between;
  gap: 0.3rem 1.5rem;
  min-height: 2.5rem;
}

h1 { margin: 0; font-size: 1.6rem }
em { color: var(--gold) }
.figures { line-height: 1.2rem }
.tally { display: flex; gap: 1.2rem; margin: 0 }
.tally div, .score { display: flex; align-items: baseline; gap: 0.4rem; margin: 0 }
dt { color: var(--muted-foreground); font-size: 0.85rem; font-weight: 400 }
dd { margin: 0; color: var(--foreground); font-weight: 600; font-variant-numeric: tabular-nums }
.next { margin-left: 0.4rem; color: var(--gold); font-size: 0.85rem; font-weight: 400 }
.buttons { display: flex; flex-wrap: wrap }
.pause { min-width: 6.2rem }
[aria-pressed="true"] { color: var(--gold) }

@media (width < 38rem) {
  .buttons button { padding-inline: 0.45rem }
  .pause { min-width: 5.4rem }
}
