.tiles { grid-area: tiles; font-size: 1rem; text-align: center; }

ol {
  display: flex;
  flex-wrap: wrap;
  justify-content: center;
  gap: 0 0.45em;
  margin: 0;
  padding: 0;
  list-style: none;
}

li { position: relative; display: grid; grid-template-rows: 2.6em 1.4em; justify-items: center; margin: 0; }

.tile {
  width: 2.3em;
  min-height: 0;
  height: 100%;
  justify-content: center;
  border-radius: 0.35em;
  color: var(--ink);
  background: var(--car-color);
  font-size: 1.4em;
  font-weight: 800;
  text-align: center;
  touch-action: manipulation;
}

.tile:enabled:hover { filter: brightness(1.1); }
.tile:disabled { opacity: 0.5; }
.tile[aria-pressed="true"] { box-shadow: inset 0 0 0 3px #fff, inset 0 0 0 4.5px var(--ink); }

.tag {
  align-self: center;
  padding: 0 0.4em;
  border-radius: 3px;
  font-size: max(0.7em, 9px);
  font-weight: 800;
  line-height: 1.35;
  text-transform: uppercase;
}

/* This straddles the first tile's top edge, so it takes no room. */
.front {
  position: absolute;
  top: 0;
  translate: 0 -55%;
  padding: 0 0.3em;
  border: 1px solid var(--cream);
  border-radius: 3px;
  color: var(--cream);
  background: var(--ink);
  font-size: max(0.7em, 10px);
  font-weight: 700;
  line-height: 1;
  pointer-events: none;
}

.hold { color: var(--ink); background: #fff; }
.left { color: var(--left); }
.right { color: var(--right); }

.preview { min-height: 1.5em; max-width: none; margin: 0; color: var(--faded); }
.preview b { color: var(--cream); word-spacing: 0.25em; }

.hint { grid-area: hint; }
.hint[aria-pressed="true"] { border-color: var(--left); color: var(--left); }

@media (orientation: portrait) {
  .tiles { font-size: clamp(0.6rem, min(3.4vw, 1.85vh), 1.3rem); }
  ol { column-gap: 0.3em; }
  .preview { min-height: 6em; }
  .preview b { display: block; }
}

@media (orientation: landscape) and (max-height: 576px) {
  .tiles { font-size: 0.7rem; }
}
