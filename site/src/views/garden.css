.garden { display: block; width: 100%; overflow: visible; user-select: none; -webkit-user-select: none; }
.garden.fencing { touch-action: none; cursor: crosshair; }

.light.sunny { fill: #fff07a; opacity: 0.22; }
.light.shady { fill: #0c4257; opacity: 0.27; }
.choosing .gate { cursor: pointer; }

.fence-shadow { stroke: #12300f; stroke-width: 18; opacity: 0.2; }
.rails { stroke: #8a6238; stroke-width: 4; }
.picket { fill: #fffaf0; stroke: #a88c66; stroke-width: 1.2; stroke-linejoin: round; }
.grab { stroke: transparent; stroke-width: 52; }
.stump { fill: #d9b380; stroke: #7a5530; stroke-width: 2.5; }
.handle { fill: #fffaf0; stroke: #b5382a; stroke-width: 5; }
.arrows { fill: none; stroke: #b5382a; stroke-width: 4; stroke-linecap: round; stroke-linejoin: round; }
.fencing .grab { cursor: move; }
.fencing .post { cursor: grab; }

.gate-rim { fill: #fffaf0; }

.gate-rim.you { fill: #1f6a96; stroke: #fffaf0; stroke-width: 4; }
.owner { animation: arrive 450ms; }
.owner text, .dent-letter { fill: #fffaf0; font: 700 27px var(--font-heading); text-anchor: middle; }

.apple { transition: translate 140ms ease-out, opacity 400ms; }
.spelling .apple:not(.pickable) { opacity: 0.55; }
.pickable { cursor: pointer; }

/* An apple's halo shows that it's in the word, and also makes it easier to tap. */
.halo { fill: #fffaf0; opacity: 0; transition: opacity 120ms; }
.held .halo { opacity: 0.9; }

.dent { fill: #12300f77; stroke: #fffaf0aa; stroke-width: 2; stroke-dasharray: 5 6; }
.spent .carry { scale: 0.4; opacity: 0; transition: translate 700ms ease-in, scale 700ms ease-in, opacity 150ms 600ms; }
.apple-shadow { fill: #12300f; opacity: 0.25; }
.fall { animation: fall 700ms backwards; }

@keyframes arrive { 0% { scale: 0.3; } 60% { scale: 1.25; } }

@keyframes fall {
  0% { translate: 0 -150px; scale: 1.5; opacity: 0; animation-timing-function: ease-in; }
  25% { opacity: 1; }
  55% { translate: 0 0; scale: 1; animation-timing-function: ease-out; }
  75% { translate: 0 -14px; animation-timing-function: ease-in; }
  100% { translate: 0 0; }
}
