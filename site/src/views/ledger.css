.ledger { grid-area: lawn; animation: appear 400ms; }
.ledger :global(table) { background: none; }
.ledger :global(:is(th, td)) { padding: 0.35rem 0.4rem; background: none; }
.ledger :global(:is(th, td):first-child) { width: 5.5rem; text-align: start; }

.round { display: flex; align-items: center; gap: 0.5rem; }
strong { display: block; font: 700 1.1rem var(--font-heading); letter-spacing: 0.03em; }
strong.yours { color: var(--yours); }
strong.theirs { color: var(--theirs); }
small { color: var(--muted-foreground); }

.plan { width: 3.2rem; flex: none; }
.plan circle { fill: #9dc27c; }
.plan .grass { fill: #c9e2ab; }
.plan .yours { fill: #1f6a96; }
.plan .theirs { fill: #b5382a; }
.plan path { stroke: #6b4a26; stroke-width: 24; }

@media (width < 62rem) {
  .ledger :global(:is(th, td)) { padding-inline: 0.2rem; }
  .ledger :global(:is(th, td):first-child) { width: auto; }
  .plan { width: 2.4rem; }
  strong { font-size: 0.9rem; letter-spacing: 0; white-space: normal; }
  small { white-space: normal; }
}
