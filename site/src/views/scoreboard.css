.scoreboard {
  grid-area: score;
  grid-template-columns: 1fr auto 1fr;
  align-items: center;
  gap: 0.5rem;
  padding: 0.55rem 1rem;
}

.total { display: grid; font-size: 0.85rem; font-weight: 600; white-space: nowrap; }
.total.theirs { text-align: right; }
.total strong { font-family: var(--font-heading); font-size: 2rem; line-height: 1; }

.progress { display: grid; justify-items: center; gap: 0.35rem; font-size: 0.85rem; }
.pips { display: flex; gap: 4px; }
.pip { width: 0.7rem; height: 0.7rem; border: 2px solid var(--rule); border-radius: 50%; }
.pip.now { border-color: var(--foreground); }
.pip.won { border-color: transparent; background: var(--yours); }
.pip.lost { border-color: transparent; background: var(--theirs); }
.pip.tied { border-color: transparent; background: var(--muted-foreground); }

@media (width < 46rem) {
  .scoreboard { padding-block: 0.25rem; line-height: 1.1; }
  .total strong { font-size: 1.4rem; }
}
