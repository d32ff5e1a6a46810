.lane { display: flex; gap: 0.25rem; margin: 0 auto; border: 0; box-shadow: none; --portrait-size: 2.6rem; }

.lane :global([role="tab"]) {
  position: relative;
  display: grid;
  justify-items: center;
  gap: 0.1rem;
  height: auto;
  margin: 0;
  padding: 0.35rem 0.6rem 0.2rem;
  min-width: 4.6rem;
  border: 1px solid transparent;
  border-radius: 0.8rem;
  box-shadow: none;
}

.lane :global([aria-selected="true"]) { border-color: var(--rule); background: var(--paper); }

/* The look keeps a chosen tab's colors from being forced, so they have to be the theme's own. */
@media (forced-colors: active) {
  .lane :global([aria-selected="true"]) { border-color: Highlight; background: Highlight; color: HighlightText; }
}

.name { font-size: 0.78rem; white-space: nowrap; }
.prize { position: absolute; top: 1.2rem; left: calc(50% + 0.6rem); --rosette-size: 1.3rem; }

@media (width < 62rem) {
  .lane { order: 1; justify-content: center; width: 100%; }
}

@media (width < 46rem) {
  .lane { gap: 0; --portrait-size: 2.3rem; }
  .lane :global([role="tab"]) { flex: 1 1 auto; min-width: 0; padding: 0.25rem 0.1rem 0.15rem; }
  .name { font-size: 0.68rem; }
}
