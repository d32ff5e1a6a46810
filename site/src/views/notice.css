/* It sticks to the top, since a reload may open the page part of the way down. */
.notice {
  position: sticky;
  top: 0.25rem;
  z-index: 1;
  display: flex;
  align-items: center;
  justify-content: space-between;
  gap: 0.5rem;
  margin: 0 0 0.5rem;
  padding: 0.3rem 0.3rem 0.3rem 0.75rem;
  border: 1px solid var(--theirs);
  background: var(--paper);
  color: var(--foreground);
  font-size: 0.875rem;
  line-height: 1.3;
}

.notice button { flex: none; }
