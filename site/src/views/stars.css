.stars, .stars span { display: inline-flex; }

.stars { color: #8a7c92; }

.earned { color: var(--gold); }

.earned :global(svg) { fill: currentColor; }
