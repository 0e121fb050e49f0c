.evening {
  display: grid;
  grid-template-columns: minmax(0, 1fr);
  gap: 1.75rem;
  max-width: 76rem;
  margin: 0 auto;
  padding: 1.5rem 1.25rem 3rem;
}

header {
  display: flex;
  flex-wrap: wrap;
  align-items: center;
  justify-content: space-between;
  gap: 1rem;
}

h1 {
  margin: 0;
  font-size: clamp(1.6rem, 4vw, 2.3rem);
  outline: none;
}

hgroup p {
  display: flex;
  flex-wrap: wrap;
  align-items: center;
  gap: 0.6rem;
  color: var(--faint);
}

.papers {
  display: grid;
  grid-template-columns: repeat(auto-fit, minmax(min(100%, 32rem), 1fr));
  align-items: start;
  gap: 2rem;
}

.column {
  display: grid;
  grid-template-columns: minmax(0, 1fr);
  gap: 1.5rem;
}

.log {
  padding: 1.5rem 1.5rem 2rem;
  border-inline-start: 0.9rem solid #3f5f4a;
  border-radius: 4px 12px 12px 4px;
  color: #33303f;
  background: #f6ecd4;
  font-family: var(--font-heading);
}

.log h2 {
  display: flex;
  flex-wrap: wrap;
  align-items: baseline;
  justify-content: space-between;
  margin: 0 0 0.75rem;
  color: inherit;
}

.log small {
  font-size: 0.9rem;
  font-weight: 400;
  color: #6b6170;
}

ol {
  margin: 0;
  padding: 0;
  background: repeating-linear-gradient(transparent 0 calc(1.8rem - 1px), #cfc4ae 0 1.8rem);
  line-height: 1.8rem;
  list-style: none;
}

li {
  display: grid;
  grid-template-columns: 5rem 1fr;
  margin: 0;
}

li span { font-style: italic; }

time {
  font-size: 0.85rem;
  color: #a23b2e;
}

@media (max-width: 480px) {
  .log { padding-inline: 0.9rem; }
  li { grid-template-columns: 4.5rem 1fr; }
}
