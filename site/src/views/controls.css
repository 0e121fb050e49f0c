.controls {
  display: flex;
  gap: 0.25rem;
}

.pause { min-width: 9.5rem; }
