.welcome {
  display: grid;
  grid-template-columns: minmax(0, 32rem) minmax(0, 24rem);
  align-items: center;
  align-content: center;
  justify-content: center;
  gap: 1.5rem 4rem;
  min-height: 100dvh;
  padding: 1.5rem;
  background: var(--sky);
}

h1 { font-size: clamp(1.9rem, 5vw, 3rem); line-height: 1.1 }
p { margin-top: 1rem; font-size: 1.1rem }

.scene {
  display: grid;
  grid-template-columns: minmax(0, 18rem) auto;
  align-items: center;
  justify-content: start;
  gap: 1rem;
}

.page {
  --sum-size: clamp(1.5rem, 5vw, 2.4rem);
  padding: 0.75rem 1.25rem;
  border: 1px solid var(--paper-line);
  border-radius: var(--radius);
  background: var(--paper);
  rotate: 4deg;
}

@media (max-width: 52rem) {
  .welcome { grid-template-columns: minmax(0, 24rem) }
  .scene { grid-template-columns: 10rem auto; justify-content: center }
  p { font-size: 1rem }
}
