.garden { display: block; width: 100%; overflow: visible; user-select: none; -webkit-user-select: none; }
.garden.fencing { touch-action: none; cursor: crosshair; }

.light.sunny { fill: #fff07a; opacity: 0.22; }
.light.shady { fill: #0c4257; opacity: 0.27; }

.fence-shadow { stroke: #12300f; stroke-width: 18; opacity: 0.2; }
.rails { stroke: #8a6238; stroke-width: 4; }
.picket { fill: #fffaf0; stroke: #a88c66; stroke-width: 1.2; stroke-linejoin: round; }
.grab { stroke: transparent; stroke-width: 52; }
.stump { fill: #d9b380; stroke: #7a5530; stroke-width: 2.5; }
.handle { fill: #fffaf0; stroke: #b5382a; stroke-width: 5; }
.arrows { fill: none; stroke: #b5382a; stroke-width: 4; stroke-linecap: round; stroke-linejoin: round; }
.fencing .grab { cursor: move; }
.fencing .post { cursor: grab; }

.gate-rim { fill: #fffaf0; }

.apple { transition: translate 140ms ease-out; }
.apple-shadow { fill: #12300f; opacity: 0.25; }
.fall { animation: fall 700ms backwards; }

@keyframes fall {
  0% { translate: 0 -150px; scale: 1.5; opacity: 0; animation-timing-function: ease-in; }
  25% { opacity: 1; }
  55% { translate: 0 0; scale: 1; animation-timing-function: ease-out; }
  75% { translate: 0 -14px; animation-timing-function: ease-in; }
  100% { translate: 0 0; }
}
