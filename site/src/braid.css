.braid { display: block; width: 100%; margin: 0 auto 0.8rem; }
text { dominant-baseline: central; font-weight: 700; }

.strand { cursor: pointer; }
.strand path { fill: none; transition: opacity 0.15s; }
.shadow { stroke: #0b1426; stroke-width: 13; }
.yarn { stroke: var(--car-color); stroke-width: 8.5; }
.sheen { stroke: #ffffff60; stroke-width: 2; }
.bead circle { fill: var(--car-color); stroke: #0b1426; stroke-width: 2.5; }
.bead text { fill: var(--ink); font-size: 18px; text-anchor: middle; }
.slip rect { fill: #c4271b; stroke: #fff; stroke-width: 2; }
.slip line { stroke: #fff; stroke-width: 3; stroke-linecap: round; }
.dimmed path, .dimmed .slip { opacity: 0.2; }
.dimmed circle { fill: oklch(0.36 0.05 var(--hue)); }
.dimmed text { fill: var(--faded); }

.branch rect { opacity: 0.3; }
.branch text { font-size: 12px; text-transform: uppercase; }
.left { fill: var(--left); text-anchor: end; }
.right { fill: var(--right); }
.caption { fill: var(--cream); font: 700 16px var(--font-heading); }
.lost { fill: #ffa79c; font-size: 12px; }

.tracer {
  display: flex;
  flex-wrap: wrap;
  align-items: center;
  justify-content: center;
  gap: 0.3rem;
}

.tracer span { margin-right: 0.4rem; color: var(--faded); }

.tracer :global(button) {
  width: 2rem;
  height: 2rem;
  min-height: 0;
  justify-content: center;
  border: 2px solid var(--car-color);
  border-radius: 50%;
  font-weight: 700;
  text-align: center;
}

.tracer :global(button[aria-pressed="true"]) { color: var(--ink); background: var(--car-color); }
.journey { min-height: 1.5em; max-width: none; margin: 0.5rem 0 0; text-align: center; }

/* The drawing shrinks to fit its loom. There 1em is the drawing's full --width, so the queries
   below ask how far it has shrunk. On a phone, every braid counts as shrunk to under half. */
.loom { container: loom / inline-size; font-size: calc(var(--width) * 1px); }

@media (max-width: 544px) {
  .loom { font-size: 100rem; }
}

/* Here 12px type would show at under 11, so the words are enlarged, and reach into the padding. */
@container loom (width < 0.92em) {

  .braid {
    --type: 22px;
    box-sizing: content-box;
    width: 85%;
    padding: 0 3.3% 0 11.7%;
    overflow: visible;
  }

  .bead circle { r: 21px; }
  .bead text { font-size: max(25px, var(--type) * 0.96); letter-spacing: -0.04em; }
  .branch text { font-size: var(--type); text-transform: none; }
  .caption, .lost { text-anchor: end; }
  .caption { font-size: max(20px, var(--type)); translate: 70px -34px; }
  .lost { font-size: var(--type); translate: 70px -14px; }
  .slip > * { scale: 1.35; }
}

/* Below this the type is a share of --width: over 11 px in a window of 360 with a scroll bar. */
@container loom (width < 0.6em) {
  .braid { --type: max(12px, var(--width) * 0.047px); }
}

/* The threads are sewn in a lap at a time. */
@media (prefers-reduced-motion: no-preference) {

  .strand path {
    stroke-dasharray: 1;
    animation: sew 0.5s calc(var(--lap) * 0.5s) linear backwards;
  }

}

@keyframes sew {
  from { stroke-dashoffset: 1; }
}
