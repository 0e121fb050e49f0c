.week {
  display: grid;
  grid-template-columns: 27rem minmax(0, 1fr);
  min-height: 100dvh;
}

.cover {
  position: relative;
  order: 1;
}

.menu {
  display: grid;
  align-content: center;
  gap: 1.1rem;
  padding: 1.5rem 2rem;
}

h1 {
  margin: 0;
  font-size: clamp(2.1rem, 9vw, 2.9rem);
  line-height: 1.05;
  color: var(--heron);
}

h1 span {
  display: block;
  color: var(--wren);
}

p {
  margin: 0;
  font-size: 1rem;
}

.begin {
  min-height: 3rem;
  font-size: 1.1rem;
  font-weight: 600;
}

ol {
  margin: 0 -0.6rem;
  padding: 0;
  list-style: none;
}

li { margin: 0; }

.day {
  display: grid;
  grid-template-columns: 6.6rem 1fr auto;
  align-items: center;
  width: 100%;
  min-height: 2.6rem;
  padding: 0 0.6rem;
  border-radius: 8px;
  text-align: start;
}

.day:hover { background: var(--panel); }

.day b { font-family: var(--font-heading); }

.day small {
  font-size: 0.85rem;
  color: var(--faint);
}

/* Once any day has an evening, each theme goes under its title to leave room for the buttons. */
ol:has(.see) li {
  display: grid;
  grid-template-columns: minmax(0, 1fr) 8.25rem;
  align-items: center;
  padding-inline-end: 0.6rem;
}

ol:has(.see) .day {
  grid-template-columns: 1fr auto;
  gap: 0;
  padding-block: 0.3rem;
  line-height: 1.25;
}

ol:has(.see) .day small { grid-area: 2 / 1 / auto / span 2; }

.see { padding-inline: 0; }

@media (max-width: 800px) {
  .week { grid-template: min(52dvh, 105vw) auto / minmax(0, 1fr); }
  .cover { order: 0; }
  .menu { padding: 1.25rem; }
}

@media (max-width: 385px) {
  .begin { padding-inline: 0; font-size: 0.95rem; }
  ol:has(.see) li { grid-template-columns: minmax(0, 1fr) 4.75rem; }
  .see { height: auto; padding-block: 0.2rem; line-height: 1.15; white-space: normal; }
}
