.postcards {
  display: flex;
  flex-wrap: wrap;
  justify-content: center;
  gap: 1.75rem 1.5rem;
  margin: 0;
  padding: 0;
  list-style: none;
}

.postcard {
  display: flex;
  flex: 0 1 23rem;
  flex-direction: column;
  min-width: 0;
  margin: 0;
  border-radius: 4px;
  color: #33303f;
  background: var(--cream);
  box-shadow: 0 8px 22px rgb(0 0 0 / 0.45);
  rotate: -1deg;
}

.postcard:nth-child(2n) { rotate: 1.2deg; }
.postcard:nth-child(3n) { rotate: -0.4deg; }

canvas {
  width: 100%;
  border-radius: 4px;
}

.back {
  display: grid;
  flex: 1;
  grid-template: 1fr auto / 1fr auto;
  gap: 0.5rem 0.75rem;
  margin: 0 0.75rem;
  padding: 0.7rem 0;
  border-top: 1px dashed #b9ab93;
}

p { margin: 0; }

.message { font: italic 0.98rem / 1.4 var(--font-heading); }

.closest {
  margin-top: 0.4rem;
  font-size: 0.9rem;
  line-height: 1.3;
  color: #a23b2e;
}

.sender {
  display: grid;
  font-size: 0.9rem;
  line-height: 1.3;
}

.sender small { color: #6b6170; }

.stamp {
  display: grid;
  place-content: center;
  justify-items: center;
  width: 3.9rem;
  height: 4.2rem;
  border: 3px dotted var(--cream);
  background: #cfc8d2;
  font-size: 0.68rem;
  font-weight: 700;
}

.stamp :global(svg) { font-size: 1.5rem; }

.stamp.granted { background: var(--gold); }

button {
  place-self: end;
  color: inherit;
}

button.again {
  grid-column: 1 / -1;
  justify-self: stretch;
  border: 1px solid #b9ab93;
  background: transparent;
}

button:hover, button.again:hover { background: rgb(0 0 0 / 0.1); }
