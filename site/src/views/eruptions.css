.panel {
  padding: 0.25rem 1rem 0.75rem;
  border-radius: 10px;
  background: var(--panel);
}

.eruptions { font-size: 0.85rem; }

/* Two parties can share an eruption, and both names should show. */
.eruptions :global(td) { white-space: normal; }
