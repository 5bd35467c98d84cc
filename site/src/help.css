/* The help scrolls, so its type is the browser's own size, and isn't held back. */
.help { display: grid; gap: 0.9rem; font-size: medium; }
p, ul { max-width: none; margin: 0; }
li + li { margin-top: 0.35rem; }
b, summary { color: var(--left); }
details p { margin: 0.6rem 0; }
