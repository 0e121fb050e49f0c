.play {
  display: grid;
  grid-template-rows: auto minmax(0, 1fr);
  height: 100dvh;
  min-height: 36rem;
}

.play > header {
  display: flex;
  align-items: center;
  gap: 0.5rem;
  padding: 0.5rem 0.75rem 0.5rem 0.5rem;
}

h1 {
  margin: 0 auto 0 0;
  font-size: 1.4rem;
  outline: none;
}

h1 small {
  margin-left: 0.75rem;
  font-size: 1rem;
  font-style: italic;
  font-weight: 400;
  color: var(--faint);
}

.clock {
  margin-right: 0.5rem;
  font: 700 1.25rem var(--font-heading);
  font-variant-numeric: tabular-nums;
  white-space: nowrap;
}

main {
  display: grid;
  grid-template: minmax(0, 1fr) auto / minmax(0, 1fr) 19.5rem;
}

aside {
  grid-area: 1 / 2 / span 2;
  display: grid;
  align-content: start;
  gap: 1rem;
  padding: 0.25rem 0.75rem 0.75rem;
  overflow-y: auto;
}

.stage {
  position: relative;
  display: grid;
  grid-template-rows: auto minmax(0, 1fr) auto;
}

.picture { position: relative; }

.vents {
  display: grid;
  grid-template-columns: repeat(2, minmax(0, 1fr));
  gap: 0.5rem;
  padding: 0.5rem;
}

/* With room to spare beside the chambers, the panels lie over the rock. */
@media (min-width: 1150px) and (min-aspect-ratio: 29/20) {
  .vents {
    position: absolute;
    inset: auto 0 0;
    grid-template-columns: repeat(2, 12.5rem);
    justify-content: space-between;
    pointer-events: none;
  }

  .vents > :global(*) { pointer-events: auto; }
}

@media (max-width: 960px) {
  h1 small { display: none; }
}

/* On a narrow screen the stage fills the window, and the chart and the lists are below it. */
@media (max-width: 860px) {
  .play { grid-template-columns: minmax(0, 1fr); }
  .play > header { flex-wrap: wrap; gap: 0.25rem; }
  h1 { font-size: 1.15rem; }
  main { display: block; }
  .stage { grid-template-rows: auto minmax(12rem, 1fr) auto auto; min-height: 100%; }
  aside { padding-top: 0.75rem; }
}
