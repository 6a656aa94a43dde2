.meadow {
  display: grid;
  grid-template: auto 1fr auto / minmax(0, 1fr);
  justify-items: center;
  overflow: hidden;
  padding: 1.25rem 1.25rem 0;
  border-radius: calc(var(--radius) * 1.5);
  background: var(--sky);
}

.speech {
  display: grid;
  gap: 0.5rem;
  width: 100%;
  min-height: 6.5rem;
  font-size: 1.1rem;
  text-align: center;
  scroll-margin-top: 5rem;
}

.speech p {
  position: relative;
  display: grid;
  align-content: center;
  margin: 0;
  padding: 0.75rem 1.1rem;
  border-radius: 1.25rem;
  background: var(--card);
}

.speech small { font-weight: 600; color: var(--primary-text) }

/* Beside a clue, the advice takes the colors of the mark that it's about. */
.speech .correction:not(:last-child) { background: var(--wrong-wash); box-shadow: inset 0 0 0 2px var(--wrong) }

.speech p:last-child::after {
  content: "";
  position: absolute;
  top: 100%;
  left: calc(50% - 0.7rem);
  border: 0.7rem solid transparent;
  border-top-color: var(--card);
}

.portrait {
  z-index: 1;
  align-self: end;
  width: min(100%, 18rem);
  margin-block: 0.75rem -1.75rem;
  pointer-events: none;
}

.caption {
  display: grid;
  grid-template-columns: minmax(0, 1fr) auto;
  align-items: center;
  gap: 0.2rem 0.5rem;
  width: calc(100% + 2.5rem);
  padding: 1.75rem 1.25rem 1.1rem;
  border-radius: 50% 50% 0 0 / 1.5rem 1.5rem 0 0;
  background: var(--grass);
}

.caption p { margin: 0; font-size: 0.9rem }
.caption .offer { margin-top: 0.5rem }
.caption :is(button, .button) { background: var(--card) }
.caption :global(.trail) { grid-column: 1 / -1 }
.name { --gap: 0.2rem 0.6rem; grid-column: 1 / -1 }
.level { background: var(--card) }
h1 { margin: 0; font-size: 1.5rem }

/* A grown dragon has no clues, so "New egg" moves up to that button's place. */
.grown .button { grid-area: 2 / 2 }
.grown .offer { grid-column: 1 / -1 }

@media (max-width: 52rem) {
  .meadow {
    grid-template: auto auto / 7rem minmax(0, 1fr);
    column-gap: 0.5rem;
    padding: 0.9rem 0.9rem 0;
  }

  .portrait { grid-area: 1 / 1; margin-bottom: -1rem }
  .speech { font-size: 0.95rem; text-align: start }
  .speech p { padding-inline: 0.8rem }

  .speech p:last-child::after {
    top: calc(50% - 0.7rem);
    left: -1.4rem;
    border-color: transparent var(--card) transparent transparent;
  }

  .caption {
    --stone-size: 1.35rem;
    grid-column: 1 / -1;
    gap: 0.25rem;
    width: calc(100% + 1.8rem);
    margin-top: 0.4rem;
    padding: 1rem 0.9rem 0.75rem;
  }

  h1 { font-size: 1.25rem }
}
