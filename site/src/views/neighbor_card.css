.who { display: flex; align-items: center; gap: 0.75rem; --portrait-size: 5rem; }
.who p { margin: 0; color: var(--muted-foreground); font-size: 0.85rem; line-height: 1.3; }

.remark {
  position: relative;
  padding: 0.6rem 0.8rem;
  border-radius: 0.8rem;
  background: var(--inset);
  font-family: var(--font-heading);
  font-size: 1.1rem;
  font-style: italic;
  line-height: 1.3;
  animation: appear 300ms;
}

.remark::before {
  content: "";
  position: absolute;
  bottom: 100%;
  left: 2rem;
  border: 0.5rem solid transparent;
  border-bottom-color: var(--inset);
}

/* Forced colors would fill in the tail's transparent borders, and take away the bubble's own fill. */
@media (forced-colors: active) {
  .remark { border: 1px solid; }
  .remark::before { content: none; }
}
