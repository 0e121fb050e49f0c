header {
  display: flex;
  align-items: baseline;
  justify-content: space-between;
  margin-bottom: 0.5rem;
}

h2 {
  margin: 0;
  font-size: 1.05rem;
}

.score {
  font-size: 0.85rem;
  color: var(--gold);
}

ol {
  display: grid;
  gap: 0.35rem;
  margin: 0;
  padding: 0;
  list-style: none;
}

.tour {
  display: flex;
  align-items: center;
  gap: 0.6rem;
  margin: 0;
  padding: 0.35rem 0.6rem;
  border: 1px solid transparent;
  border-radius: 10px;
  background: var(--panel);
  line-height: 1.3;
  transition: background 0.3s;
}

.tour div { display: grid; }

.party, .visit {
  font-size: 0.8rem;
  color: var(--faint);
}

.sign {
  display: grid;
  flex: none;
  place-items: center;
  width: 2rem;
  height: 2rem;
  border-radius: 50%;
  background: var(--night);
}

.heron { color: var(--heron); }
.wren { color: var(--wren); }

.watching {
  border-color: var(--cream);
  background: #473a52;
}

.watching .visit { color: var(--cream); }
.granted .visit { color: var(--gold); }

.granted .sign {
  color: var(--ink);
  background: var(--gold);
}

.missed { background: transparent; }
.missed .wish { text-decoration: line-through; }

/* Two parties go side by side, so that the height is the same however many there are. */
.at-hand {
  display: none;
  grid-auto-columns: minmax(0, 1fr);
  grid-auto-flow: column;
  gap: 0.5rem;
  min-height: 4.25rem;
  padding: 0.5rem 0.5rem 0;
  font-size: 0.8rem;
}

.at-hand .tour {
  gap: 0.4rem;
  padding: 0.2rem 0.4rem;
}

.at-hand .sign {
  width: 1.5rem;
  height: 1.5rem;
}

.nobody {
  place-self: center;
  color: var(--faint);
}

@media (max-width: 860px) {
  .at-hand { display: grid; }
}

@media (prefers-reduced-motion: no-preference) {
  .granted .sign { animation: pop 0.6s; }
}

@keyframes pop {
  40% { scale: 1.6; }
}
