.sheet {
  margin: 0;
  padding: 0.5rem 1.25rem;
  border: 1px solid var(--border);
  border-radius: calc(var(--radius) * 1.5);
  background: var(--card);
}

.sheet[open] { padding-bottom: 1.25rem }
.title { margin-inline-end: 0.5rem; font-weight: 600; overflow-wrap: anywhere }
.score { font-size: 0.85rem }

.tiles {
  display: grid;
  grid-template-columns: repeat(auto-fill, minmax(8.75rem, 1fr));
  gap: 0.75rem;
  margin-top: 0.25rem;
}

.tile {
  position: relative;
  display: grid;
  justify-content: stretch;
  justify-items: center;
  gap: 0.25rem;
  height: auto;
  padding: 0.75rem 0.25rem 0.5rem;
  border: 1px solid var(--paper-line);
  border-radius: var(--radius);
  background: var(--paper);
}

.tile:hover { border-color: var(--primary) }
.tile small { display: flex; align-items: center; gap: 0.25rem; color: var(--muted-foreground) }

.mark {
  position: absolute;
  top: -0.4rem;
  right: -0.4rem;
  display: grid;
  place-items: center;
  width: 1.6rem;
  height: 1.6rem;
  border-radius: 50%;
  background: var(--wrong);
  color: var(--paper);
}

.right .mark { background: var(--right) }
