.watch { width: 38rem }
.watch[open] { display: grid; gap: 0.75rem }
.watch > * { margin: 0 }
.row { flex-wrap: nowrap }
h2 { margin: 0 }

.desk {
  --sum-size: clamp(1.4rem, 7vw, 2.6rem);
  --place-width: 1.3em;
  display: grid;
  grid-template-columns: minmax(3rem, 11rem) 1fr;
  align-items: center;
  padding: 0.75rem 1rem;
  border: 1px solid var(--paper-line);
  border-radius: var(--radius);
  background: var(--paper);
}

/* This has room for a whole problem, so that the button stays under the child's finger. */
.log { min-height: 15rem }
.thoughts { display: flex; flex-direction: column; gap: 0.2rem }
.thoughts p { margin: 0; padding: 0.3rem 0.75rem; border-radius: 0.6rem }
.thought { color: var(--muted-foreground) }
.thought b { text-transform: capitalize }
.current { background: var(--highlight); color: var(--foreground) }
.verdict { background: var(--wrong-wash); color: var(--wrong); font-weight: 600 }
.verdict.right { background: var(--right-wash); color: var(--right) }

/* Only the log gives way to a short window. It's reversed, so that it's the oldest words that go. */
@media (width >= 35rem) {
  .watch { grid-template-rows: auto auto minmax(15rem, 1fr) auto }
  .log { display: flex; flex-direction: column-reverse; overflow-y: auto }
  .thoughts { flex: none; margin-bottom: auto }
}

/* The words go beside the sum, where there's no room for them under it. */
@media (width >= 35rem) and (height < 44rem) {
  .watch {
    grid-template: auto minmax(0, 1fr) auto / minmax(0, 5fr) minmax(0, 6fr);
    width: 56rem;
    height: 26rem;
    padding: 0.75rem 1rem;
  }

  .row { grid-column: 1 / -1 }
  .desk { --sum-size: clamp(1.4rem, 4vw, 2.6rem); grid-row: span 2; padding-inline: 0.5rem }
  .log { min-height: 0 }
}
