.notebook { font-size: 0.9rem; }
#notebook { outline: none; }

h3 {
  margin-bottom: 0.25rem;
  color: var(--muted-foreground);
  font: 600 0.72rem var(--font-sans);
  letter-spacing: 0.08em;
  text-transform: uppercase;
}

ul { display: flex; flex-wrap: wrap; gap: 0.25rem; margin: 0; padding: 0; list-style: none; }

li {
  margin: 0;
  padding: 0 0.4rem;
  border-radius: 0.4rem;
  font: 1rem / 1.45 var(--font-heading);
  animation: appear 500ms;
}

.known li { background: light-dark(#e2efc9, #33442a); }
.missed li { background: light-dark(#f8ded5, #4d2f29); }

form { display: grid; gap: 0.4rem; padding-top: 0.7rem; border-top: 1px dashed var(--rule); }
form p { font-size: 0.82rem; }
select { width: 100%; }

.solved { padding: 0.6rem 0.7rem; border-radius: 0.7rem; background: var(--inset); animation: appear 400ms; }
.solved strong { color: var(--good); }
