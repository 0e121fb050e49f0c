.radio {
  display: flex;
  align-items: center;
  justify-content: center;
  gap: 0.6rem;
  min-height: 2.4rem;
  margin: 0;
  padding: 0.25rem 1rem;
  background: var(--panel);
  line-height: 1.25;
  transition: background 0.2s;
}

.radio :global(svg) { flex: none; }

.outlook {
  margin: 0;
  padding: 0.45rem 1rem;
  border-bottom: 1px solid var(--border);
  background: var(--panel);
  line-height: 1.25;
  text-align: center;
}

.urgent {
  color: var(--ink);
  background: var(--gold);
  font-weight: 600;
}

/* Room is kept for the longest lesson, so that the picture doesn't jump under a finger. */
@media (max-width: 1240px) {
  .radio { min-height: 3.1rem; }

  .radio, .outlook {
    padding-inline: 0.6rem;
    font-size: 0.85rem;
  }
}

@media (max-width: 480px) {
  .radio { min-height: 3.75rem; }
}
