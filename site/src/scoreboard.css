.scoreboard {
  position: relative;
  padding: 0.9em 1.7em 0.8em;
  border-radius: 0.6em;
  color: #38200c;
  background: radial-gradient(ellipse at 40% 30%, #e3b57a, #c78f50);
  outline: 2px dashed #7b4d20;
  outline-offset: -0.5em;
  box-shadow: 0 3px 8px #0007;
  text-align: center;
  rotate: -1deg;
}

h2 {
  margin: 0 0 0.35em;
  padding-bottom: 0.25em;
  border-bottom: 1px solid #7b4d20;
  color: inherit;
  font-size: 1.3em;
}

.practice {
  position: absolute;
  top: 0;
  left: 50%;
  translate: -50% -80%;
  margin: 0;
  padding: 0 0.5em;
  border-radius: 0.3em;
  color: var(--ink);
  background: var(--cream);
  font: 700 max(1em, 9px) / 1.25 var(--font-sans);
}

dl { display: flex; justify-content: center; gap: 0.2em 1.7em; margin: 0; }
dl div { display: block; }

dt {
  color: inherit;
  font-size: 0.75em;
  font-weight: 700;
  letter-spacing: 0.12em;
  text-transform: uppercase;
}

dd { margin: 0; font: 700 1.9em/1.1 var(--font-heading); }

@media (orientation: portrait) {
  .scoreboard { padding: 1.2em 0.5em; outline-offset: -0.35em; outline-width: 1px; }
  h2 { font-size: 0.78em; }
  dl { flex-direction: column; gap: 0.7em; }
  dd { font-size: 1.7em; }
}
