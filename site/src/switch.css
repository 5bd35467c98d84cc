/* The area has no box of its own, so just what's in it takes a press. */
.switch-area { display: contents; }

/* A long press mustn't scroll the page or select its words. */
.switch-area > :global(*) {
  cursor: pointer;
  touch-action: none;
  user-select: none;
  -webkit-user-select: none;
}

.big-button {
  --face: var(--cream);
  grid-area: switch;
  display: grid;
  place-content: center;
  gap: 0.1rem;
  height: calc(5.2 * var(--fixed-rem));
  margin-bottom: 6px;
  border-radius: 2.6rem;
  color: var(--ink);
  background: var(--face);
  box-shadow: 0 6px 0 color-mix(in srgb, var(--face) 55%, black), 0 10px 16px #0007;
  text-align: center;
  transition: none;
}

.big-button.rolling { --face: var(--right); }

.big-button[aria-pressed="true"] {
  --face: var(--left);
  translate: 0 5px;
  box-shadow: 0 1px 0 #0008;
}

/* The button's height is fixed, and has no room for words of over 30px. */
strong { font: 700 min(1.45rem, 30px)/1.2 var(--font-heading); }

.key {
  margin-left: 0.6em;
  padding: 0.05em 0.5em;
  border: 1px solid;
  border-radius: 4px;
  font-size: 0.85em;
}

@media (hover: none), (orientation: landscape) and (max-width: 480px) {
  .key { display: none; }
}

@media (orientation: portrait) {
  .big-button { height: calc(4.6 * var(--fixed-rem)); }
}

@media (max-height: 576px) {
  .big-button { height: 3.2rem; }
  strong { font-size: 1.1rem; }
}
