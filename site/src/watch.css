.watch { width: 38rem }
.watch[open] { display: grid; gap: 0.75rem }
.watch > * { margin: 0 }
.row { flex-wrap: nowrap }
h2 { margin: 0 }

.desk {
  --sum-size: clamp(1.4rem, 7vw, 2.6rem);
  --place-width: 1.3em;
  display: grid;
  grid-template-columns: minmax(3rem, 11rem) 1fr;
  align-items: center;
  padding: 0.75rem 1rem;
  border: 1px solid var(--paper-line);
  border-radius: var(--radius);
  background: var(--paper);
}

/* This has room for a whole problem, so that the button stays under the child's finger. */
.thoughts { display: flex; flex-direction: column; gap: 0.2rem; min-height: 15rem }
.thoughts p { margin: 0; padding: 0.3rem 0.75rem; border-radius: 0.6rem }
.thought { color: var(--muted-foreground) }
.thought b { text-transform: capitalize }
.current { background: var(--highlight); color: var(--foreground) }
.verdict { background: var(--wrong-wash); color: var(--wrong); font-weight: 600 }
.verdict.right { background: var(--right-wash); color: var(--right) }
