@import "stet/look";

@palette { color: #e9a93c; gray: cool }

:root {
  --denim: #1d3357;
  --deep-denim: #12213b;
  --ink: #141a26;
  --thread: #e39a3b;
  --cream: #f8efdc;
  --faded: #b9c7de;
  --left: #ffc24d;
  --right: #7fe0ee;
  --font-heading: Rockwell, "Roboto Slab", "Bookman Old Style", Georgia, "DejaVu Serif", serif;
}

/* A larger font that's chosen in the browser is held back until the window has room for it, which
   is --rems-across by --rems-down, but never below its usual 16px.

   --fixed-rem is a rem at that usual size. The big button, and the room round the yard and the
   braid, are measured in it, since the drawings would shrink if those grew with the font.

   A media query can't use either, since its rem isn't held back and it reads no variables. So the
   sheets' queries are whole numbers of fixed rems, written in px: 896px is 56, and 576px is 36. */
:root {
  --fixed-rem: 16px;
  --rems-across: 56;
  --rems-down: 40;
  --rem-that-fits: min(100vw / var(--rems-across), 100svh / var(--rems-down));
  font-size: min(1rem, max(var(--fixed-rem), var(--rem-that-fits)));
}

/* A car has one color wherever it's shown, which goes by the --hue from paint.stet. In the yard
   the class is on a car's body, since on the whole moving car it would slow every frame. */
.painted { --car-color: oklch(0.8 0.14 var(--hue)); }

/* A twill, worn paler in the middle. */
body {
  color: var(--cream);
  background:
    repeating-linear-gradient(125deg, #ffffff0a 0 1px, #0000 1.5px 3px, #00000018 3.5px 5px),
    radial-gradient(ellipse at 50% 40%, #2b4a78, var(--denim) 55%, var(--deep-denim));
  background-color: var(--denim);
  min-height: 100dvh;
}

main {
  display: grid;
  grid-template: auto 1fr / minmax(0, 1fr);
  gap: calc(0.5 * var(--fixed-rem));
  max-width: 100rem;
  min-height: 100dvh;
  margin: auto;
  padding: calc(0.7 * var(--fixed-rem)) calc(1.5 * var(--fixed-rem)) calc(1.2 * var(--fixed-rem));
  outline: none;
}

main > header { display: flex; align-items: center; gap: 0.5rem; }
h1, h2 { font-family: var(--font-heading); }
h1 { margin: 0 auto 0 0; font-size: 1.6rem; white-space: nowrap; }

:is(button, .button):not(.plain, .primary, [role="tab"]) {
  min-height: calc(2.5 * var(--fixed-rem));
  border: 1px solid #ffffff38;
  color: var(--cream);
  background: #0b142680;
}

:is(button, .button):not(.plain, .primary, [role="tab"], :disabled):hover {
  border-color: var(--thread);
}

/* Once a finger has begun to scroll, the browser reports no other, and the switch would be deaf. */
main.rolling { touch-action: none; }

/* A tooltip stands above its button, and never keeps a press from what's under it. */
.tip { pointer-events: none; }

/* On a wide screen the big button stands beside Hint and is taller, so a tooltip has to clear it. */
@media (orientation: landscape) {
  .tip { translate: 0 -1.6rem; }
}

/* On a small screen a button shows just its icon, and keeps its words for screen readers. */
@media (orientation: portrait), (max-width: 896px), (max-height: 576px) {
  :root { --rems-across: 44; }

  main {
    gap: calc(0.25 * var(--fixed-rem));
    padding: calc(0.6 * var(--fixed-rem));
    padding-top: calc(0.4 * var(--fixed-rem));
  }

  h1 { font-size: clamp(1rem, 5.4vw, 1.4rem); }
  .label { position: absolute; width: 1px; height: 1px; overflow: hidden; clip-path: inset(50%); }
}

@media (orientation: portrait) {
  :root { --rems-across: 22.5; }
}
