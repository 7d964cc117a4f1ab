@import "stet/look";

@palette { color: #5fd8e6; gray: cool }

:root {
  --font-heading: "Iowan Old Style", "Palatino Linotype", Palatino, Georgia, serif;
  --night: #050d1b;
  --panel: #0b182b;
  --line: #1d3049;
  --background: var(--night);
  --card: var(--panel);
  --popover: var(--panel);
  --border: var(--line);
  --gold: #ffd479;
  --coral: #ff8585;
  --mint: #8fe8b4;
  --tide: #9ff4ff;
}

h1, h2, h3 { font-family: var(--font-heading); font-weight: 400; letter-spacing: 0 }

/* The width follows the window's height, so that the tank and its controls fit without scrolling. */
main {
  display: grid;
  grid-template-columns: minmax(0, 1fr);
  gap: 0.75rem;
  max-width: clamp(64rem, (100dvh - 16.5rem) * 960 / 560 + 25rem, 110rem);
  margin: 0 auto;
  padding: 0.75rem 1rem 2rem;
}

.bench { display: grid; grid-template-columns: minmax(0, 1fr) 22rem; gap: 0.75rem }

/* The lineage always has room for all of its columns, and a scroll bar. */
.records { display: grid; grid-template-columns: minmax(0, 1fr) minmax(38.5rem, 1fr); gap: 0.75rem }

.habitat, .panel {
  display: flex;
  flex-direction: column;
  border: 1px solid var(--line);
  border-radius: 14px;
  background: var(--panel);
}

.habitat { overflow: hidden }
.panel { gap: 0.75rem; max-width: none; padding: 1rem 1.1rem }
.panel h2 { margin: 0; font-size: 1.5rem }
.panel p { margin: 0 }
.lineage tr { --row-background: var(--panel) }
.lineage thead th { background: var(--panel) }
.lineage tr:has(.followed) { --row-background: #15304b }
.glass { position: relative; display: grid; grid-template-columns: minmax(0, 1fr) }
.glass > canvas, .glass > .ending { grid-area: 1 / 1 }

.stage-larva { color: #e6eef8 }
.stage-polyp { color: var(--mint) }
.stage-ephyra { color: #7fe0f5 }
.stage-medusa { color: #a9b1ff }
.stage-shrinking { color: #ff9fc6 }
.stage-blob { color: var(--gold) }

.paused {
  position: absolute;
  display: flex;
  align-items: center;
  gap: 0.8rem;
  top: 0.6rem;
  left: 50%;
  translate: -50%;
  padding: 0.3rem 1.1rem;
  border-radius: 2rem;
  margin: 0;
  background: rgb(4 12 28 / 0.7);
}

/* Notices keep to the side away from the panel, so that no scrolling puts its buttons under them.
   In a window of a laptop's shape, they're above the pantry and the hint too. */
@media (width >= 56rem) {
  .toasts { --toasts-inset: auto auto 8rem 1rem }
}

@media (width < 64rem) {
  .records { grid-template-columns: minmax(0, 1fr) }
}

@media (width < 56rem) {
  main { padding-inline: 0.5rem }
  .bench { grid-template-columns: minmax(0, 1fr) }
}
