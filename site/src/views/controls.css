.controls {
  display: flex;
  gap: 0.25rem;
}

.pause { min-width: 9.5rem; }

/* The buttons have a row to themselves, and the tools narrow to fit it. */
@media (max-width: 760px) {
  .controls { flex-basis: 100%; gap: 0; min-width: 0; }
  .icon { flex: 0 1 2.75rem; min-width: 0; }
  .pause { flex: 1 0 8.75rem; min-width: 0; margin-left: 0.25rem; padding-inline: 0; }
}
