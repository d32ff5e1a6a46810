@import "stet/look";

@palette { color: #b5382a; gray: warm }

:root {
  --font-heading: "Iowan Old Style", "Palatino Linotype", Palatino, Georgia, "Liberation Serif", serif;
  --radius: 0.7rem;
  --paper: light-dark(#fffcf3, #26291f);
  --popover: var(--paper);
  --inset: light-dark(#f6eed9, #34382a);
  --rule: light-dark(#e4d8bb, #434634);
  --sunny: light-dark(#fff3c9, #3f3b1e);
  --shady: light-dark(#e0edf0, #22363c);
  --yours: light-dark(#1f6a96, #7cc4ee);
  --good: light-dark(#2c6b24, #a4d98a);
  --theirs: light-dark(#b5382a, #f5937f);
}

html, body { background: light-dark(#f6eed9, #181b14); }

h1, h2, h3 { font-family: var(--font-heading); letter-spacing: 0; }
h1, h2, h3, p { margin: 0; }

.page { max-width: 92rem; margin: 0 auto; padding: 0.75rem 1.25rem 1.25rem; }

.masthead { display: flex; align-items: center; gap: 0.5rem 1.5rem; margin-bottom: 0.75rem; }
.masthead p { margin: 0; font-size: 0.85rem; }
.masthead h1 { font-size: 1.7rem; font-style: italic; white-space: nowrap; }

.board {
  display: grid;
  grid-template: "neighbor lawn score" auto "neighbor lawn turn" 1fr / 16.5rem minmax(0, 1fr) 22rem;
  gap: 0.75rem 1.25rem;
  align-items: start;
}

/* These aren't inherited, since a change to one would then restyle everything that's on the lawn. */
@property --above-lawn { syntax: "*"; inherits: false; }
@property --below-lawn { syntax: "*"; inherits: false; }
@property --extra-height { syntax: "*"; inherits: false; }
@property --smallest-lawn { syntax: "*"; inherits: false; }
@property --lawn-size { syntax: "*"; inherits: false; }

/* The lawn is square, and takes the height that the window has left once the rest is counted. */
.lawn {
  --above-lawn: 6rem; /* the masthead */
  --below-lawn: 3.5rem; /* the legend, and the page's padding */
  --extra-height: 0rem;
  --smallest-lawn: 22rem;
  --lawn-size: max(100dvh - var(--above-lawn) - var(--below-lawn) - var(--extra-height), var(--smallest-lawn));
  grid-area: lawn;
  justify-self: center;
  width: min(100%, var(--lawn-size));
}

.lawn:has(> .jottings) { --extra-height: 4rem; /* one row of them */ }

.turn { grid-area: turn; }
.neighbor { grid-area: neighbor; display: grid; gap: 0.75rem; }

.sheet {
  display: grid;
  grid-template-columns: minmax(0, 1fr);
  gap: 0.7rem;
  padding: 1rem;
  border: 1px solid var(--rule);
  border-radius: 1rem;
  background: var(--paper);
}

.sheet h2 { font-size: 1.35rem; }

#step { outline: none; }
button.move { min-height: 2.75rem; font-size: 1rem; }

.yours .owner { color: var(--yours); }
.theirs .owner { color: var(--theirs); }

/* A side has this card at every step of a round. */
.side-card { display: grid; gap: 0.25rem; padding: 0.55rem 0.7rem; border-radius: 0.7rem; }
.side-card.sunny { background: var(--sunny); }
.side-card.shady { background: var(--shady); }

@media (width < 72rem) {
  .board { grid-template: "lawn score" auto "lawn turn" 1fr "neighbor neighbor" auto / minmax(0, 1fr) 21rem; }
  .neighbor { grid-template-columns: 1fr 1.5fr; align-items: start; }
}

@media (width < 62rem) {
  .masthead { flex-wrap: wrap; justify-content: space-between; }
}

/* A phone has one column, with the step's card under the lawn. */
@media (width < 46rem) {
  .page { padding: 0.5rem 0.6rem 1rem; }
  .masthead { gap: 0.25rem 0.5rem; margin-bottom: 0.5rem; }
  .masthead h1 { font-size: 1.35rem; }
  .board { grid-template: "score" "lawn" "turn" "neighbor" / minmax(0, 1fr); gap: 0.5rem; }
  .board:has(> .ledger) { grid-template-areas: "score" "turn" "lawn" "neighbor"; }
  .lawn:has(> .jottings) { width: 100%; }
  .lawn > .garden { --lawn-size: inherit; max-width: var(--lawn-size); margin: auto; }
  .lawn > .legend { display: none; }
  .neighbor { grid-template-columns: minmax(0, 1fr); }
  .sheet { gap: 0.5rem; padding: 0.75rem; }
}

/* How much of a phone's height each step keeps from the lawn. If you add a line to a step, add its
   height to that step's --below-lawn. Each height is rounded, and includes the gap next to it.
   phone.tests checks that it all shows. */
@media (width < 46rem) {
  .board .lawn {
    --above-lawn: calc(
      8rem /* the masthead and the neighbors' tabs */
      + 3.5rem /* the scoreboard */
    );
    --below-lawn: 10.5rem; /* just the top of the card, in picking a side and in the reveal */
    --extra-height: 0rem;
    --smallest-lawn: 21rem;
  }

  /* A step that has to show with the lawn, down to its buttons, names itself in a data-step, and is
     drawn tighter. That's in the step's own markup, since a class on the page would change before
     the old card has gone, and Chromium would then end up scrolled to somewhere else. */
  .lawn:has(+ .turn [data-step]) { --smallest-lawn: 18rem; }
  .turn:has([data-step]) { gap: 0.25rem; padding-top: 0.4rem; }

  .lawn:has(+ .turn [data-step="fencing"]) {
    --below-lawn: calc(
      1rem /* the top of the card */
      + 3rem /* the field for jottings */
      + 1.25rem /* the reason for refusing one */
      + 1.75rem /* the heading */
      + 2.25rem /* two lines of directions, or the warning */
      + 2.75rem /* "Build the fence" */
    );
  }

  .lawn:has(+ .turn [data-step="spelling"]) {
    --below-lawn: calc(
      1rem /* the top of the card */
      + 3rem /* the rack */
      + 2.75rem /* the field */
      + 2.25rem /* two lines of advice */
      + 3rem /* the buttons */
    );
  }

  /* The page scrolls to show this one, so what's above the lawn takes no room. */
  .lawn:has(+ .turn [data-step="better-fence"]) {
    --above-lawn: 0rem;
    --below-lawn: calc(
      1rem /* the top of the card */
      + 2rem /* the heading */
      + 15.5rem /* the two sides, and the leads */
      + 3rem /* the buttons */
      + 2rem /* to spare, for lines that wrap */
    );
  }

  /* The lawn gives up the height of the notice, or of two rows of jottings, so that the button stays
     where it was. If there are both, just the jottings count. */
  .page > .notice + main .lawn { --extra-height: 4rem; --smallest-lawn: 14rem; }
  .lawn:has(+ .turn [data-step]):has(> .jottings) { --extra-height: 6.25rem; }
}

/* A short phone has no height to spare, so the jottings stand beside the lawn. */
@media (width < 46rem) and (height < 46rem) {
  .lawn:has(> .jottings) {
    display: grid;
    grid-template-columns: minmax(0, var(--lawn-size)) 6.5rem;
    justify-content: center;
    gap: 0.3rem;
  }
}

@keyframes appear { from { opacity: 0; translate: 0 0.4rem; } }

@media (prefers-reduced-motion: reduce) {
  * { animation: none !important; transition: none !important; }
}
