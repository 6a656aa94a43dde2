.slate {
  display: flex;
  flex-direction: column;
  gap: 0.75rem;
  max-width: none;
  padding: 1.25rem;
  border: 1px solid var(--border);
  border-radius: calc(var(--radius) * 1.5);
  background: var(--card);
}

.problem {
  display: flex;
  flex-wrap: wrap;
  align-items: center;
  justify-content: space-between;
  gap: 0.5rem 1rem;
}

.instruction { display: flex; align-items: center; gap: 0.5rem }

.instruction b {
  display: grid;
  flex: none;
  place-items: center;
  width: 1.6rem;
  height: 1.6rem;
  border-radius: 50%;
  background: var(--highlight);
  font-size: 0.85rem;
}

.numbers { display: flex; align-items: center; gap: 0.5rem; font-size: 1.5rem; font-weight: 600 }

.numbers input {
  width: 4em;
  height: 2.9rem;
  padding-inline: 0.25rem;
  font: inherit;
  text-align: center;
}

.paper {
  --sum-size: 2.3rem;
  --place-width: 2.1em;
  --answer-height: 1.75em;
  display: grid;
  flex: 1;
  place-items: center;
  min-height: 17.5rem;
  padding: 0.5rem;
  border: 1px solid var(--paper-line);
  border-radius: var(--radius);
  background: var(--paper);
  text-align: center;
}

.paper p { max-width: 24rem; padding-inline: 0.75rem }
.place-name { font-size: 0.75rem; font-weight: 400; color: var(--muted-foreground) }
.borrow { height: 2rem; min-height: 0; margin-block: 0.2rem; padding: 0 0.45rem; font-size: 0.8rem }

.borrow[aria-pressed=true] {
  border-color: var(--borrow);
  background: var(--borrow);
  color: var(--paper);
}

.digit {
  width: 1.4em;
  min-width: 0;
  height: 1.4em;
  padding: 0;
  font: inherit;
  color: inherit;
  text-align: center;
}

footer {
  display: flex;
  flex-wrap: wrap;
  justify-content: end;
  gap: 0.5rem;
  margin: 0;
  padding: 0;
  border: 0;
}

@media (max-width: 40rem) {
  .slate { padding: 0.9rem }
  .paper { --sum-size: min(1.9rem, 7.5vw); min-height: 7rem; padding-inline: 0 }
  .place-name { font-size: 0.65rem }
  .borrow { padding-inline: 0.3rem; font-size: 0.75rem }
  footer > * { flex: 1 1 12rem; height: auto; white-space: normal }
}
