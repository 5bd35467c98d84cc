.play {
  display: grid;
  grid-template:
    "stage stage stage" minmax(15rem, 1fr)
    "coach coach coach" auto
    "manifest manifest manifest" auto
    "hint switch buttons" auto / 1fr minmax(18rem, 26rem) 1fr;
  align-items: center;
  gap: 0.6rem 1.25rem;
}

.stage { grid-area: stage; align-self: stretch; position: relative; container-type: size; }
.ground { position: absolute; inset: 0; cursor: pointer; touch-action: none; user-select: none; -webkit-user-select: none; }

/* --unit is the size of one of the drawing's units, so that the patch stays inside the loop. */
.infield {
  --unit: min(100cqw / 1280, 100cqh / 450);
  position: absolute;
  top: calc(50% - 58 * var(--unit));
  left: 50%;
  translate: -50% -50%;
  font-size: calc(17 * var(--unit));
  pointer-events: none;
}

.coach { grid-area: coach; margin: 0; max-width: none; font-size: 1.1rem; text-align: center; }
