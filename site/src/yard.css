.yard-drawing { display: block; width: 100%; height: 100%; }
text { text-anchor: middle; dominant-baseline: central; font-weight: 800; }
.left { --side: var(--left); }
.right { --side: var(--right); }

.lining { fill: url(#dots); }
.tape, .stitches, .teeth, .rails, .route { fill: none; }
.tape { stroke: #0b1426; stroke-width: 46; }
.stitches { stroke: var(--thread); stroke-width: 1.8; stroke-dasharray: 8 5; }
.teeth { stroke: #b88f42; stroke-width: 5.4; stroke-linecap: round; }
.rails { stroke: #eef1f6; stroke-width: 2.2; }
.route { stroke: var(--side); stroke-width: 13; stroke-linecap: round; }

.slider path { fill: #d9ae55; stroke: #5c4213; stroke-width: 2; stroke-linejoin: round; }
.slider .pull { fill: #f2d488; }

.beam { stroke: var(--side); stroke-width: 4; stroke-linecap: round; }

.arrow {
  fill: #0b1426;
  stroke: var(--side);
  stroke-width: 3;
  stroke-linejoin: round;
  opacity: 0.5;
}

.arrow.lit { fill: var(--side); opacity: 1; }

.signpost {
  fill: var(--side);
  font-size: 19px;
  text-transform: uppercase;
  letter-spacing: 0.08em;
  opacity: 0.75;
}

.signpost.lit { opacity: 1; }

.coupling { stroke: #05080f; stroke-width: 6; }
.wheels { fill: #59647a; stroke: #05080f; stroke-width: 1.5; }
.wheels.front { fill: #fff; }
.body { fill: var(--car-color); stroke: oklch(0.3 0.07 var(--hue)); stroke-width: 2; }
.wagon text { fill: var(--ink); font-size: 25px; }
.chalk { fill: #fff; stroke: var(--ink); stroke-width: 1.5; stroke-linejoin: round; }
