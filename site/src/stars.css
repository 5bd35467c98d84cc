.stars { display: inline-flex; gap: 0.12em; color: #ffffff45; line-height: 1; }
.stars :global(svg) { width: 1em; height: 1em; }
.earned { color: var(--left); }
.earned :global(svg) { fill: currentColor; }
