@import "stet/look";

@palette { color: #b5382a; gray: warm }

:root {
  --font-heading: "Iowan Old Style", "Palatino Linotype", Palatino, Georgia, "Liberation Serif", serif;
  --radius: 0.7rem;
  --paper: light-dark(#fffcf3, #26291f);
  --popover: var(--paper);
  --inset: light-dark(#f6eed9, #34382a);
  --rule: light-dark(#e4d8bb, #434634);
  --sunny: light-dark(#fff3c9, #3f3b1e);
  --shady: light-dark(#e0edf0, #22363c);
  --yours: light-dark(#1f6a96, #7cc4ee);
  --good: light-dark(#2c6b24, #a4d98a);
  --theirs: light-dark(#b5382a, #f5937f);
}

html, body { background: light-dark(#f6eed9, #181b14); }

h1, h2, h3 { font-family: var(--font-heading); letter-spacing: 0; }
h1, h2, h3, p { margin: 0; }

.page { max-width: 92rem; margin: 0 auto; padding: 0.75rem 1.25rem 1.25rem; }

.masthead { display: flex; align-items: center; gap: 0.5rem 1.5rem; margin-bottom: 0.75rem; }
.masthead p { margin: 0; font-size: 0.85rem; }
.masthead h1 { font-size: 1.7rem; font-style: italic; white-space: nowrap; }

.board {
  display: grid;
  grid-template: "neighbor lawn score" auto "neighbor lawn turn" 1fr / 16.5rem minmax(0, 1fr) 22rem;
  gap: 0.75rem 1.25rem;
  align-items: start;
}

.lawn { grid-area: lawn; justify-self: center; width: min(100%, max(100dvh - 9.5rem, 22rem)); }
.lawn:has(> .jottings) { width: min(100%, max(100dvh - 13.5rem, 22rem)); }
.turn { grid-area: turn; }
.neighbor { grid-area: neighbor; display: grid; gap: 0.75rem; }

.sheet {
  display: grid;
  grid-template-columns: minmax(0, 1fr);
  gap: 0.7rem;
  padding: 1rem;
  border: 1px solid var(--rule);
  border-radius: 1rem;
  background: var(--paper);
}

.sheet h2 { font-size: 1.35rem; }

#step { outline: none; }
button.move { min-height: 2.75rem; font-size: 1rem; }

.yours .owner { color: var(--yours); }
.theirs .owner { color: var(--theirs); }

/* A side has this card at every step of a round. */
.side-card { display: grid; gap: 0.25rem; padding: 0.55rem 0.7rem; border-radius: 0.7rem; }
.side-card.sunny { background: var(--sunny); }
.side-card.shady { background: var(--shady); }

@media (width < 72rem) {
  .board { grid-template: "lawn score" auto "lawn turn" 1fr "neighbor neighbor" auto / minmax(0, 1fr) 21rem; }
  .neighbor { grid-template-columns: 1fr 1.5fr; align-items: start; }
}

@media (width < 62rem) {
  .masthead { flex-wrap: wrap; justify-content: space-between; }
}

@media (width < 46rem) {
  .page { padding: 0.5rem 0.6rem 1rem; }
  .masthead { gap: 0.25rem 0.5rem; margin-bottom: 0.5rem; }
  .masthead h1 { font-size: 1.35rem; }
  .board { grid-template: "score" "lawn" "turn" "neighbor" / minmax(0, 1fr); gap: 0.5rem; }
  .lawn { --lawn-size: max(100dvh - 22rem, 21rem); width: min(100%, var(--lawn-size)); }
  /* This leaves room on the first screen to build the fence, or to spell a word and play it. */
  .board:has(#word, .directions, .better-fence) .lawn {
    --lawn-size: max(100dvh - 23.5rem - var(--given-up, 0rem), var(--least-size, 18rem));
  }
  .turn:has(#word, .directions, .better-fence) { gap: 0.25rem; padding-top: 0.4rem; }
  /* The lawn gives up the notice's height, so that the button stays where it was. */
  .page:has(> [role="alert"]) { --given-up: 4rem; --least-size: 14rem; }
  /* It also gives up the height of two rows of jottings. */
  .lawn:has(> .jottings) { --given-up: 6.25rem; width: 100%; }
  .lawn > .garden { max-width: var(--lawn-size); margin: auto; }
  .board:has(table) { grid-template-areas: "score" "turn" "lawn" "neighbor"; }
  .lawn > .legend { display: none; }
  .neighbor { grid-template-columns: minmax(0, 1fr); }
  .sheet { gap: 0.5rem; padding: 0.75rem; }
}

/* A short phone has no height to spare, so the jottings stand beside the lawn. */
@media (width < 46rem) and (height < 46rem) {
  .lawn:has(> .jottings) {
    display: grid;
    grid-template-columns: minmax(0, var(--lawn-size)) 6.5rem;
    justify-content: center;
    gap: 0.3rem;
  }
}

@keyframes appear { from { opacity: 0; translate: 0 0.4rem; } }

@media (prefers-reduced-motion: reduce) {
  * { animation: none !important; transition: none !important; }
}
