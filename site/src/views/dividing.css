button.side-card {
  grid-template-columns: minmax(0, 1fr);
  justify-content: stretch;
  height: auto;
  box-shadow: inset 0 0 0 1px var(--rule);
}

button.side-card:hover { box-shadow: inset 0 0 0 2px var(--primary); }

.offer { display: flex; align-items: center; justify-content: space-between; }

.eyed { color: var(--theirs); font-size: 0.82rem; font-weight: 600; }

.take {
  padding: 0.2rem 0.75rem;
  border-radius: 1rem;
  background: var(--primary);
  color: var(--primary-foreground);
  font-weight: 600;
}

.sliders { display: grid; grid-template-columns: 1fr 1fr; gap: 1rem; }
.sliders label { display: flex; align-items: center; gap: 0.5rem; }
.sliders input { width: 100%; min-width: 0; }

#build { scroll-margin-bottom: 0.25rem; }

/* On a phone, all that's down to "Build the fence" has to fit under the lawn. style.css adds up its
   height, at [data-step="fencing"]. */
@media (width < 46rem) {
  h2[data-step="fencing"] { font-size: 1.15rem; }
  /* These go after the button, which brings it up to the first screen. */
  .planned, .sliders { order: 1; }
  /* The warning takes the place of the directions, so that it pushes nothing down. */
  .directions, .warning { grid-area: 3 / 1; align-self: end; font-size: 0.8rem; line-height: 1rem; }
  .directions:has(~ .warning) { visibility: hidden; }
}
