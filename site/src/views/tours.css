header {
  display: flex;
  align-items: baseline;
  justify-content: space-between;
  margin-bottom: 0.5rem;
}

h2 {
  margin: 0;
  font-size: 1.05rem;
}

.score {
  font-size: 0.85rem;
  color: var(--gold);
}

ol {
  display: grid;
  gap: 0.35rem;
  margin: 0;
  padding: 0;
  list-style: none;
}

.tour {
  display: flex;
  align-items: center;
  gap: 0.6rem;
  margin: 0;
  padding: 0.35rem 0.6rem;
  border: 1px solid transparent;
  border-radius: 10px;
  background: var(--panel);
  line-height: 1.3;
  transition: background 0.3s;
}

.tour div { display: grid; }

.party, .visit {
  font-size: 0.8rem;
  color: var(--faint);
}

.sign {
  display: grid;
  flex: none;
  place-items: center;
  width: 2rem;
  height: 2rem;
  border-radius: 50%;
  background: var(--night);
}

.heron { color: var(--heron); }
.wren { color: var(--wren); }

.watching {
  border-color: var(--cream);
  background: #473a52;
}

.watching .visit { color: var(--cream); }
.granted .visit { color: var(--gold); }

.granted .sign {
  color: var(--ink);
  background: var(--gold);
}

.missed { background: transparent; }
.missed .wish { text-decoration: line-through; }

@media (prefers-reduced-motion: no-preference) {
  .granted .sign { animation: pop 0.6s; }
}

@keyframes pop {
  40% { scale: 1.6; }
}
