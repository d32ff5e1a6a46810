.turf { fill: #62a047; }
.stripe { fill: #fff; opacity: 0.06; }
.tuft { fill: none; stroke: #4f8738; stroke-width: 2; stroke-linecap: round; opacity: 0.7; }
.petals { fill: none; stroke: #fffdf2; stroke-width: 4; stroke-dasharray: 2.9 1.5; }
.pollen { fill: #f5c842; }
.hedge-bed { fill: none; stroke: #2c5a31; stroke-width: 24; }
.hedge { fill: #2c5a31; }
.hedge-top { fill: #3d743b; }
.berry { fill: #e8634e; }
