/* The column keeps to the card's width, so that a long word's apples shrink to fit it. */
.side-card { grid-template-columns: minmax(0, 1fr); animation: appear 400ms backwards; }
.side-card:nth-of-type(2) { animation-delay: 250ms; }

.line { display: flex; align-items: center; justify-content: space-between; gap: 0.75rem; }
.points { font-family: var(--font-heading); font-size: 1.6rem; }

dl { display: grid; gap: 0; margin: 0; font-size: 0.9rem; }
dt { color: var(--muted-foreground); font-weight: 400; }
dd { margin: 0; white-space: nowrap; }
dd b { letter-spacing: 0.05em; }

.look-back { font-size: 0.9rem; }

/* On a phone, the better fence has to show down to these. style.css adds up its height, at
   [data-step="better-fence"]. */
#onward { display: flex; flex-wrap: wrap; gap: 0.5rem; scroll-margin-bottom: 0.25rem; }
#onward button { flex: 1 1 auto; min-height: 2.75rem; }
