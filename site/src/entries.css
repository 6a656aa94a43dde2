.entries {
  display: grid;
  grid-template-columns: repeat(auto-fill, minmax(10rem, 1fr));
  gap: 0.75rem;
  margin: 0;
  padding: 0;
  list-style: none;
}

.entry {
  display: grid;
  grid-template-rows: auto 1fr auto;
  gap: 0.25rem;
  margin: 0;
  padding: 0.75rem 0.5rem;
  border: 1px solid var(--paper-line);
  border-radius: var(--radius);
  background: var(--paper);
  text-align: center;
}

.entry p { display: grid; align-content: start; gap: 0.25rem; margin: 0; font-size: 0.9rem }
.entry button { justify-self: center; margin-block: 0.25rem }
.one-line { white-space: nowrap }
