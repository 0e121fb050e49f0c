.eruptions {
  --background: var(--night);
  --card: var(--night);

  font-size: 0.85rem;
}
