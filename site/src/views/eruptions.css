.eruptions {
  max-height: 21rem;
  font-size: 0.85rem;
  white-space: nowrap;
}
