/* Everything is in ems, so a sum's size is set by --sum-size alone. */
.sum {
  display: flex;
  flex-direction: row-reverse;
  justify-content: center;
  align-items: end;
  font-size: var(--sum-size, 1.5rem);
  font-weight: 600;
  line-height: 1.25;
  font-variant-numeric: tabular-nums;
  direction: ltr;
}

.place {
  display: grid;
  justify-items: center;
  min-width: var(--place-width, 1.1em);
  padding-block: 0.1em;
  border-radius: 0.25em;
}

.rewritten { height: 1.2em; font-size: 0.55em; color: var(--borrow) }
.top, .bottom { height: 1.25em }

.struck {
  padding-inline: 0.1em;
  color: var(--muted-foreground);
  background: linear-gradient(to top right, transparent 46%, var(--borrow) 47% 53%, transparent 54%) center / 100% 70% no-repeat;
}

.answer {
  display: grid;
  place-items: center;
  width: 100%;
  height: var(--answer-height, 1.4em);
  border-top: 0.08em solid var(--foreground);
  color: var(--primary-text);
}

.minus { padding: 0 0.1em calc(var(--answer-height, 1.4em) + 0.1em) }
.active { background: var(--highlight) }
.marked { background: var(--wrong-wash); box-shadow: inset 0 0 0 2px var(--wrong) }
.marked .answer { color: var(--wrong) }
