.ledger { grid-area: lawn; animation: appear 400ms; }
.ledger :global(table) { background: none; }
.ledger :global(:is(th, td)) { padding: 0.35rem 0.4rem; background: none; }
.ledger :global(th) { white-space: normal; }

.round { display: flex; align-items: center; gap: 0.5rem; }
.word { font-family: var(--font-heading); font-size: 1.05em; letter-spacing: 0.03em; }
span.yours { color: var(--yours); font-weight: 700; }
span.theirs { color: var(--theirs); font-weight: 700; }
.best { color: var(--muted-foreground); }

.plan { width: 3.2rem; flex: none; }
.plan circle { fill: #9dc27c; }
.plan .grass { fill: #c9e2ab; }
.plan .yours { fill: #1f6a96; }
.plan .theirs { fill: #b5382a; }
.plan path { stroke: #6b4a26; stroke-width: 24; }
