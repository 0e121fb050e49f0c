.panel {
  padding: 1.5rem 1rem 1rem;
  border-radius: 10px;
  background: var(--panel);
}

h2 {
  margin: 0 0 0.75rem;
  font-family: var(--font-heading);
}

.eruptions { font-size: 0.85rem; }

/* Two parties can share an eruption, and both names should show. */
.eruptions :global(td) { white-space: normal; }

/* In a narrower window the rows are cards, which have the panel's own room at their sides. */
@media (width > 48rem) {
  h2 { margin-inline: 0.6rem; }
  .eruptions :global(:is(th, td):first-child) { padding-inline-start: 0.6rem; }
  .eruptions :global(:is(th, td):last-child) { padding-inline: 1rem 0.6rem; }
}
