.muddle {
  display: grid;
  grid-template-columns: 1fr auto;
  align-items: start;
  gap: 0.75rem;
  padding: 1rem;
  border: 1px solid var(--border);
  border-radius: var(--radius);
  background: var(--card);
  font-size: 0.9rem;
}

.muddle > :first-child { display: grid; gap: 0.4rem }

.secret {
  grid-template-columns: 1fr;
  align-content: center;
  justify-items: center;
  border-style: dashed;
  background: none;
  color: var(--muted-foreground);
}

.example {
  width: 7.25rem;
  padding-block: 0.5rem;
  border: 1px solid var(--paper-line);
  border-radius: 0.6rem;
  background: var(--paper);
}

.standing {
  --stone-size: 1.4rem;
  display: flex;
  align-items: center;
  gap: 0.4rem;
  color: var(--muted-foreground);
}

.muddle:target { border-color: var(--primary) }
