.play {
  display: grid;
  grid-template:
    "yard yard yard" minmax(9rem, 1fr)
    "advice advice advice" auto
    "tiles tiles tiles" auto
    "aids switch buttons" auto / 1fr minmax(15rem, 26rem) 1fr;
  align-items: center;
  gap: 9.6px 1.25rem;
}

.yard { grid-area: yard; align-self: stretch; position: relative; container-type: size; }

/* --unit is the size of one of the drawing's units, so that the scoreboard stays inside the loop.
   Its type ignores the height that larger advice and tiles have taken from the yard. */
.scoreboard-spot {
  --unit: min(100cqw / 1280, 100cqh / 450);
  position: absolute;
  top: calc(50% - 58 * var(--unit));
  left: 50%;
  translate: -50% -50%;
  font-size: calc(17 * min(100cqw / 1280, (100cqh + 9 * max(0px, 1rem - 16px)) / 450));
  pointer-events: none;
}

.advice { grid-area: advice; margin: 0; max-width: none; font-size: 1.1rem; text-align: center; }
.aids { grid-area: aids; display: flex; justify-content: end; gap: 0.5rem; }

@media (orientation: portrait) {
  .play {
    grid-template:
      "yard advice advice" minmax(7.5rem, 1fr)
      "yard tiles tiles" auto
      "redo hint buttons" minmax(2.5rem, 0.4fr)
      "switch switch switch" auto / minmax(0, 1fr) 12.5% 26%;
    gap: 8px;
  }

  .aids { display: contents; }
  .yard { margin-left: -8px; }
  .advice { font-size: clamp(0.85rem, min(3.6vw, 2.4vh), 1.3rem); }

  .scoreboard-spot {
    --unit: min(100cqw / 450, 100cqh / 1280);
    top: 50%;
    left: calc(50% + 58 * var(--unit));
    width: calc(160 * var(--unit));
    font-size: calc(24 * var(--unit));
  }
}

/* With enough height, Redo lap gets a row beside the yard, and takes no room from it. */
@media (orientation: portrait) and (min-height: 640px) {
  .play {
    grid-template:
      "yard advice advice" minmax(7.5rem, 1fr)
      "yard tiles tiles" auto
      "yard redo redo" auto
      "yard hint buttons" auto
      "switch switch switch" auto / minmax(0, 1fr) 12.5% 26%;
  }
}

@media (orientation: landscape) and (max-height: 576px) {
  .play { grid-template-rows: minmax(6rem, 1fr) auto auto auto; gap: 0.15rem 0.6rem; }
  .advice { font-size: 0.85rem; }
}
