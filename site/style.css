@import "stet/look";

@palette { color: #e9a93c; gray: cool }

:root {
  --denim: #1d3357;
  --deep-denim: #12213b;
  --ink: #141a26;
  --thread: #e39a3b;
  --cream: #f8efdc;
  --faded: #b9c7de;
  --left: #ffc24d;
  --right: #7fe0ee;
  --font-heading: Rockwell, "Roboto Slab", "Bookman Old Style", Georgia, "DejaVu Serif", serif;
}

/* A larger font that's chosen in the browser is held back until the window is --rems-across wide
   and 40rem tall, but never below 16px. A media query's rem isn't held back, so those are in px.
   So is the room round the yard and the braid, which would otherwise shrink as the type grew. */
:root {
  --rems-across: 56;
  font-size: min(1rem, max(16px, min(100vw / var(--rems-across), 100svh / 40)));
}

/* A twill, worn paler in the middle. */
body {
  color: var(--cream);
  background:
    repeating-linear-gradient(125deg, #ffffff0a 0 1px, #0000 1.5px 3px, #00000018 3.5px 5px),
    radial-gradient(ellipse at 50% 40%, #2b4a78, var(--denim) 55%, var(--deep-denim));
  background-color: var(--denim);
  min-height: 100dvh;
}

main {
  display: grid;
  grid-template: auto 1fr / minmax(0, 1fr);
  gap: 8px;
  max-width: 100rem;
  min-height: 100dvh;
  margin: auto;
  padding: 11.2px 24px 19.2px;
  outline: none;
}

main > header { display: flex; align-items: center; gap: 0.5rem; }
h1, h2 { font-family: var(--font-heading); }
h1 { margin: 0 auto 0 0; font-size: 1.6rem; white-space: nowrap; }

:is(button, .button):not(.plain, .primary, [role="tab"]) {
  min-height: 40px;
  border: 1px solid #ffffff38;
  color: var(--cream);
  background: #0b142680;
}

:is(button, .button):not(.plain, .primary, [role="tab"], :disabled):hover {
  border-color: var(--thread);
}

/* Once a finger has begun to scroll, the browser reports no other, and the switch would be deaf. */
main.rolling { touch-action: none; }

/* A tooltip stands above its button, and never keeps a press from what's under it. */
.tip { pointer-events: none; }

/* On a wide screen the big button stands beside Hint and is taller, so a tooltip has to clear it. */
@media (orientation: landscape) {
  .tip { translate: 0 -1.6rem; }
}

/* On a small screen a button shows just its icon, and keeps its words for screen readers. */
@media (orientation: portrait), (max-width: 896px), (max-height: 576px) {
  :root { --rems-across: 44; }
  main { gap: 4px; padding: 6.4px 9.6px 9.6px; }
  h1 { font-size: clamp(1rem, 5.4vw, 1.4rem); }
  .label { position: absolute; width: 1px; height: 1px; overflow: hidden; clip-path: inset(50%); }
}

@media (orientation: portrait) {
  :root { --rems-across: 22.5; }
}
