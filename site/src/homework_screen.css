.problems { display: flex; flex-wrap: wrap; gap: 0.5rem; margin: 0; padding: 0; list-style: none }

.problems li {
  margin: 0;
  padding: 0.4rem 0.8rem;
  border: 1px solid var(--paper-line);
  border-radius: 0.6rem;
  background: var(--paper);
  font-weight: 600;
}

.coverage { display: grid; gap: 0.25rem; margin: 0; padding: 0; font-size: 0.9rem; list-style: none }
.coverage li { max-width: none; margin: 0 }
