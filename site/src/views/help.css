.help { flex: none; border: 1px solid var(--rule); background: var(--paper); }

.rules { display: grid; gap: 0.8rem; }
.rules h2 { font-size: 1.5rem; outline: none; }
.rules h3 { font-size: 1.2rem; outline: none; }
.rules ol { display: grid; gap: 0.4rem; margin: 0; padding-left: 1.3rem; }
.rules li { margin: 0; }

.added { display: flex; flex-wrap: wrap; gap: 0.4rem; margin: 0; padding: 0; list-style: none; }

.added li {
  display: flex;
  align-items: center;
  padding-left: 0.6rem;
  border: 1px solid var(--rule);
  border-radius: var(--radius);
  background: var(--inset);
}

.legend {
  display: flex;
  flex-wrap: wrap;
  justify-content: center;
  gap: 0.2rem 0.9rem;
  margin: 0.5rem 0 0;
  padding: 0;
  color: var(--muted-foreground);
  font-size: 0.82rem;
  --apple-size: 1.5rem;
}

.legend li { display: flex; align-items: center; gap: 0.3rem; margin: 0; }
