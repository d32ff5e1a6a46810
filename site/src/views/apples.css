.green { --skin: #dcee7c; --rim: #5f7f16; --ink: #26330a; }
.red { --skin: #d23c2e; --rim: #8a1e17; --ink: #fff8ec; }
.plum { --skin: #7b2d5c; --rim: #471434; --ink: #fff8ec; }
.golden { --skin: #ffc933; --rim: #b47a08; --ink: #432b00; }

.skin { fill: var(--skin); stroke: var(--rim); stroke-width: 2; }
.stalk { fill: none; stroke: #5a3a1e; stroke-width: 3.5; stroke-linecap: round; }
.leaf { fill: #2f6b2c; }
.shine { fill: none; stroke: #fff; stroke-width: 4; stroke-linecap: round; opacity: 0.45; }

text { fill: var(--ink); font-weight: 700; text-anchor: middle; }
.letter { font-family: var(--font-heading); font-size: 34px; }
.points { font-size: 13px; }

.small-apple { display: block; width: var(--apple-size, 2.25rem); min-width: 0; overflow: visible; }

.pile {
  display: flex;
  align-items: center;
  gap: 1px;
  min-width: 0;
  height: 2.4rem;
  color: var(--muted-foreground);
}
