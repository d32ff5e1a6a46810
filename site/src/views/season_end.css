.result { display: grid; justify-items: center; gap: 0.6rem; text-align: center; }

.rosette { width: var(--rosette-size, 5.5rem); animation: pin 600ms; }
.ribbon { fill: #1b5c84; }
.ruffle { fill: #2f86ba; }
.boss { fill: #ffd95c; stroke: #fffaf0; stroke-width: 3; }

@keyframes pin { from { scale: 2; rotate: -25deg; opacity: 0; } }
