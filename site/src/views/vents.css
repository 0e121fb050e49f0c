.vent {
  display: grid;
  gap: 0.4rem;
  padding: 0.6rem 0.75rem 0.75rem;
  border-top: 3px solid var(--geyser);
  border-radius: 10px;
  background: var(--panel);
  font-size: 0.85rem;
}

.heron { --geyser: var(--heron); }
.wren { --geyser: var(--wren); }

header {
  display: flex;
  align-items: baseline;
  justify-content: space-between;
  gap: 0.5rem;
  white-space: nowrap;
}

h2 {
  margin: 0;
  font-size: 1.1rem;
  color: var(--geyser);
}

.gauge {
  display: grid;
  grid-template-columns: 1fr auto;
  gap: 0.1rem;
  color: var(--faint);
}

.gauge b {
  color: var(--cream);
  font-variant-numeric: tabular-nums;
}

.track {
  position: relative;
  grid-column: 1 / -1;
  height: 6px;
  border-radius: 3px;
  background: rgb(255 255 255 / 0.14);
}

.track div {
  height: 100%;
  border-radius: 3px;
  background: #8b94b8;
}

.enough .track div { background: var(--gold); }

.track::after {
  content: "";
  position: absolute;
  inset: -3px auto -3px 60%;
  width: 2px;
  background: var(--cream);
}

button {
  min-height: 2.6rem;
  margin-top: 0.2rem;
  border: 2px solid var(--geyser);
  color: var(--cream);
  background: transparent;
  font-size: 1rem;
  font-weight: 600;
  touch-action: none;
  user-select: none;
}

button.held {
  color: var(--ink);
  background: var(--geyser);
}

button :global(kbd) { color: inherit; }
