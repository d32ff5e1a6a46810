.portrait { display: block; width: var(--portrait-size, 3rem); flex: none; }

.pip { --backdrop: #ffdf8a; --flesh: #b87a4f; --hair: #38231a; --clothes: #3f9a8c; --trim: #ef6a80; }
.captain { --backdrop: #a9d4e8; --flesh: #eeb18c; --hair: #e9e6df; --clothes: #22375c; --trim: #eab530; }
.bella { --backdrop: #f8c3c0; --flesh: #eab78f; --hair: #5a2418; --clothes: #c22f45; --trim: #ffd45c; }
.odile { --backdrop: #d5cbee; --flesh: #f8d9c2; --hair: #24212b; --clothes: #3b3a48; --trim: #c8402f; }
.ames { --backdrop: #cfe3b0; --flesh: #a66c45; --hair: #d9d6cf; --clothes: #7b6a3c; --trim: #b5382a; }
.quince { --backdrop: #f3b877; --flesh: #f3cfae; --hair: #fbfaf6; --clothes: #3c2a52; --trim: #eab530; }

.backdrop { fill: var(--backdrop); }
.flesh { fill: var(--flesh); }
.hair { fill: var(--hair); }
.clothes { fill: var(--clothes); }
.trim { fill: var(--trim); }
.white { fill: #fff; }
.cheek { fill: #e2503f; opacity: 0.25; }
.eye { fill: #2a1c14; }
.line { fill: none; stroke: #2a1c14; stroke-width: 1.6; stroke-linecap: round; stroke-linejoin: round; }
.mouth { stroke-width: 2.2; }
