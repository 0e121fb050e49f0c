.controls {
  display: flex;
  gap: 0.25rem;
}

.pause { min-width: 9.5rem; }

@media (max-width: 560px) {
  .controls { flex-basis: 100%; }
  .pause { flex: 1; }
}
