.cover {
  display: grid;
  grid-template-columns: clamp(5.5rem, 22vw, 10rem) minmax(0, 1fr);
  align-items: center;
  gap: clamp(0.75rem, 3vw, 2rem);
  padding: 1rem clamp(0.75rem, 3vw, 2rem);
  border-radius: calc(var(--radius) * 1.5);
  background: var(--sky);
}

.cover p { color: inherit }
.level { background: var(--card) }

.advice {
  display: grid;
  grid-template-columns: repeat(auto-fit, minmax(min(100%, 22rem), 1fr));
  gap: 1rem;
}

.diagnosis { display: grid; align-content: start; gap: 0.5rem }
.diagnosis > * { margin: 0 }
.diagnosis b { white-space: nowrap }
nav [aria-current] { background: var(--primary); color: var(--primary-foreground) }

@media (max-width: 40rem) {
  .cover { --stone-size: 1.35rem; font-size: 0.9rem }
  .cover h1 { font-size: 1.3rem }
  .chapter { font-size: 0.875rem }
}
