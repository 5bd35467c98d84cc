.play {
  display: grid;
  grid-template:
    "yard yard yard" minmax(9rem, 1fr)
    "advice advice advice" auto
    "tiles tiles tiles" auto
    "aids switch buttons" auto / 1fr minmax(15rem, 26rem) 1fr;
  align-items: center;
  gap: calc(0.6 * var(--fixed-rem)) 1.25rem;
}

.yard { grid-area: yard; align-self: stretch; position: relative; container-type: size; }

/* The scoreboard stands inside the loop, so it's placed and sized in the drawing's units. */
.scoreboard-spot {
  /* The drawing's size, as in track.stet, and how far the loop's middle is from the drawing's. */
  --long-side: 1280;
  --short-side: 450;
  --off-center: calc(58 * var(--unit));
  --unit: min(100cqw / var(--long-side), 100cqh / var(--short-side));

  /* The header, the advice and the tiles are up to 9rem tall together, so a larger font takes up to
     this much height from the yard. The scoreboard's type is sized as if it hadn't. */
  --height-lost: calc(9 * max(0px, 1rem - var(--fixed-rem)));
  --type-unit: min(100cqw / var(--long-side), (100cqh + var(--height-lost)) / var(--short-side));

  position: absolute;
  top: calc(50% - var(--off-center));
  left: 50%;
  translate: -50% -50%;
  font-size: calc(17 * var(--type-unit));
  pointer-events: none;
}

.advice { grid-area: advice; margin: 0; max-width: none; font-size: 1.1rem; text-align: center; }
.aids { grid-area: aids; display: flex; justify-content: end; gap: 0.5rem; }

@media (orientation: portrait) {
  .play {
    grid-template:
      "yard advice advice" minmax(7.5rem, 1fr)
      "yard tiles tiles" auto
      "redo hint buttons" minmax(2.5rem, 0.4fr)
      "switch switch switch" auto / minmax(0, 1fr) 12.5% 26%;
    gap: calc(0.5 * var(--fixed-rem));
  }

  .aids { display: contents; }
  .yard { margin-left: calc(-0.5 * var(--fixed-rem)); }
  .advice { font-size: clamp(0.85rem, min(3.6vw, 2.4vh), 1.3rem); }

  .scoreboard-spot {
    --unit: min(100cqw / var(--short-side), 100cqh / var(--long-side));
    top: 50%;
    left: calc(50% + var(--off-center));
    width: calc(160 * var(--unit));
    font-size: calc(24 * var(--unit));
  }
}

/* With enough height, Redo lap gets a row beside the yard, and takes no room from it. */
@media (orientation: portrait) and (min-height: 640px) {
  .play {
    grid-template:
      "yard advice advice" minmax(7.5rem, 1fr)
      "yard tiles tiles" auto
      "yard redo redo" auto
      "yard hint buttons" auto
      "switch switch switch" auto / minmax(0, 1fr) 12.5% 26%;
  }
}

@media (orientation: landscape) and (max-height: 576px) {
  .play { grid-template-rows: minmax(6rem, 1fr) auto auto auto; gap: 0.15rem 0.6rem; }
  .advice { font-size: 0.85rem; }
}
