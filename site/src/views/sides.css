.sky.sunny { fill: #ffe9a3; }
.sky.shady { fill: #4f7f9e; }
.sun { fill: #e88f0a; }
.ray { stroke: #e88f0a; stroke-width: 3.5; stroke-linecap: round; }
.cloud { fill: #f3f8fb; }

.side-label { display: inline-flex; align-items: center; gap: 0.4rem; font-weight: 600; }
.side-label svg { width: 1.4rem; }
