.rack { display: flex; flex-wrap: wrap; justify-content: center; gap: 0.1rem; --apple-size: 2.6rem; }
.rack button { padding: 0; width: auto; border-radius: 50%; transition: opacity 120ms, scale 120ms; }
.rack button[aria-pressed="true"] { background: none; opacity: 0.3; scale: 0.85; }

form { display: grid; gap: 0.5rem; scroll-margin-bottom: 0.25rem; }

#word {
  width: 100%;
  height: 3.1rem;
  font-family: var(--font-heading);
  font-size: 1.7rem;
  font-weight: 700;
  letter-spacing: 0.18em;
  text-align: center;
  text-transform: uppercase;
}

/* The page's own red would look like an error here. */
#word:focus { border-color: var(--yours); outline-color: var(--yours); }

/* The row is as tall without its button as with it, so that nothing moves as a word is typed. */
.advice { display: flex; align-items: center; justify-content: center; gap: 0.5rem; min-height: 2rem; }

#verdict { color: var(--muted-foreground); text-align: center; }
#verdict.good { color: var(--good); font-weight: 600; }

.buttons { display: flex; gap: 0.5rem; }
.buttons button { min-height: 2.75rem; }
.buttons .primary { flex: 1; }

/* On a phone, the rack and the form have to fit under the lawn. style.css adds up their height, at
   [data-step="spelling"]. So the rack keeps to one row, and the verdict always has room for two
   lines. */
@media (width < 46rem) {
  /* The heading is left to screen readers. It's fixed, so that giving it the focus scrolls nothing. */
  h2 { position: fixed; top: 0; clip-path: inset(50%); }
  .outcome { order: 1; margin-top: 0.4rem; }
  .rack { flex-wrap: nowrap; align-items: center; height: 2.75rem; padding: 0 0.25rem; }
  .rack button { flex: 0 1 2.6rem; min-width: 0; --apple-size: 100%; }
  form { gap: 0.125rem; }
  #word { height: 2.75rem; font-size: 1.5rem; }
  #verdict { font-size: 0.875rem; line-height: 1rem; }
}
