.eruptions {
  border-radius: 10px;
  font-size: 0.85rem;
  white-space: nowrap;
}
