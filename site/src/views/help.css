.help { width: min(38rem, 100vw - 2rem); }

h2 { outline: none; }

h3 { margin: 0.75rem 0 0; }

ul {
  margin: 0.25rem 0 0.75rem;
  padding-inline-start: 1.2rem;
}

h3 + p { margin-top: 0.25rem; }
