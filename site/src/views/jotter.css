.jotter { display: grid; grid-template-columns: minmax(0, 1fr) auto; gap: 0 0.5rem; }
#jot { width: 100%; }
#jot:not(:placeholder-shown) { letter-spacing: 0.08em; text-transform: uppercase; }

/* The page's own red would look like an error here. */
#jot:focus { border-color: var(--yours); outline-color: var(--yours); }

.objection { grid-column: 1 / -1; display: flex; align-items: baseline; justify-content: space-between; gap: 0.5rem; }
.addition { margin-top: 0.125rem; }
#refusal { color: var(--theirs); font-size: 0.875rem; line-height: 1.25rem; }

.jottings {
  display: grid;
  grid-template-columns: repeat(3, minmax(0, 9rem));
  justify-content: center;
  gap: 0.2rem;
  margin: 0.4rem 0 0;
  padding: 0;
  list-style: none;
}

li { position: relative; margin: 0; border: 1px solid var(--rule); border-radius: 0.5rem; }
.on-sunny { background: var(--sunny); }
.on-shady { background: var(--shady); }
.on-both { background: linear-gradient(90deg, var(--sunny) 40%, var(--shady) 60%); }
.on-cut { border: 1px dashed var(--muted-foreground); }

.slip {
  display: grid;
  align-content: center;
  justify-content: start;
  gap: 0;
  width: 100%;
  height: 3rem;
  padding: 0 0.4rem;
  font-size: 0.8rem;
  line-height: 0.875rem;
  white-space: nowrap;
}

button.slip { border-radius: 0.45rem; }
button.slip:enabled { box-shadow: 0 0 0 1px var(--yours), inset 0 0 0 1px var(--yours); }
button.slip:disabled { opacity: 0.7; pointer-events: none; }

.facts b { display: block; }
.points { font-weight: 600; }

.knowledge { display: flex; align-items: center; gap: 0.2rem; font-size: 0.7rem; --portrait-size: 0.85rem; }
.is-known { color: var(--theirs); font-weight: 600; }

.remove {
  position: absolute;
  inset: 0 0 0 auto;
  display: grid;
  place-content: center end;
  width: 2rem;
  height: auto;
  min-height: 0;
  padding: 0 0.25rem 0 0;
  color: var(--muted-foreground);
}

/* The cross keeps to the second line, since a long word fills the first. */
li:not(:has(.knowledge)) .remove { padding-top: 0.875rem; }

@media (width < 46rem) {
  /* The field goes next to the lawn, which then shows above a phone's keyboard. */
  .jotter { order: -1; }
  .slip { height: 2.75rem; padding: 0 0.25rem; }
  /* This hangs beside the short heading that follows, so it takes no more height than a reason does. */
  .objection { align-items: start; }
  .addition { position: relative; margin-bottom: -0.875rem; }
}

/* Here style.css stands the jottings beside the lawn, and six have to be no taller than it was. */
@media (width < 46rem) and (height < 46rem) {
  .jottings { grid-template-columns: minmax(0, 1fr); align-content: center; gap: 0.125rem; margin: 0; }
}
