.scoreboard {
  grid-area: score;
  grid-template-columns: 1fr auto 1fr;
  align-items: center;
  gap: 0.5rem;
  padding: 0.55rem 1rem;
}

.total { display: grid; font-size: 0.85rem; font-weight: 600; white-space: nowrap; }
.total.theirs { text-align: right; }
.total strong { font-family: var(--font-heading); font-size: 2rem; line-height: 1; }

.progress { display: grid; justify-items: center; gap: 0.35rem; font-size: 0.85rem; }
.pips { display: flex; gap: 4px; }
.pip { width: 0.7rem; height: 0.7rem; border: 2px solid var(--rule); border-radius: 50%; }
.pip.now { border-color: var(--foreground); }
.pip.won { border-color: transparent; background: var(--yours); }
.pip.lost { border-color: transparent; background: var(--theirs); }
.pip.tied { border-color: transparent; background: var(--muted-foreground); }

/* Without color, shapes tell the dots apart: a disc is won, a cross lost, and half a disc tied. The
   round that's under way is a bull's-eye, and the rest are rings. */
@media (forced-colors: active) {
  .pips .pip { width: 0.75rem; height: 0.75rem; border: 1px solid CanvasText; forced-color-adjust: none; }
  .pip.now { background: radial-gradient(closest-side, CanvasText 60%, Canvas 70%); }
  .pip.won { background: CanvasText; }
  .pip.tied { background: linear-gradient(90deg, CanvasText 50%, Canvas 50%); }
  .pip.lost {
    border-radius: 0;
    background: CanvasText;
    clip-path: polygon(15% 0, 50% 35%, 85% 0, 100% 15%, 65% 50%, 100% 85%, 85% 100%, 50% 65%, 15% 100%, 0 85%, 35% 50%, 0 15%);
  }
}

@media (width < 46rem) {
  .scoreboard { padding-block: 0.25rem; line-height: 1.1; }
  .total strong { font-size: 1.4rem; }
}
