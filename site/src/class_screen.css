.ladder {
  display: grid;
  grid-template-columns: repeat(8, minmax(0, 1fr));
  overflow: hidden;
  margin: 0 0 1.5rem;
  padding: 0;
  border-radius: calc(var(--radius) * 1.5);
  background: var(--sky);
  list-style: none;
}

.rung { display: flex; flex-direction: column-reverse; margin: 0 }
.rung + .rung { border-inline-start: 1px dashed light-dark(#0002, #fff2) }

.method {
  display: grid;
  place-items: center;
  height: 3rem;
  padding-inline: 0.4rem;
  background: var(--grass);
  color: inherit;
  font-size: 0.8rem;
  font-weight: 600;
  line-height: 1.2;
  text-align: center;
  text-decoration: none;
}

.flock {
  display: flex;
  flex-wrap: wrap-reverse;
  justify-content: center;
  min-height: 5rem;
  padding: 0.75rem 0.15rem 0.4rem;
}

.pupil {
  width: 4.2rem;
  padding: 0.1rem;
  border-radius: 0.5rem;
  color: inherit;
  font-size: 0.75rem;
  text-align: center;
  text-decoration: none;
}

.pupil span { display: block; overflow: hidden; text-overflow: ellipsis; white-space: nowrap }
.pupil.namesake { width: auto; max-width: 100% }
.namesake :global(svg) { max-width: 4rem; margin-inline: auto }
.namesake .email { font-size: 0.7rem; line-height: 1.25 }
.pupil:hover { background: var(--card) }
.method:hover { text-decoration: underline }

@media (max-width: 52rem) {
  .ladder { grid-template-columns: minmax(0, 1fr) }
  .rung { display: grid; grid-template-columns: 6rem minmax(0, 1fr) }
  .rung + .rung { border-inline-start: 0; border-top: 1px dashed light-dark(#0002, #fff2) }
  .method { height: auto }
  .flock { flex-wrap: wrap; justify-content: start; min-height: 2.5rem; padding: 0.15rem 0.4rem }
  .pupil { width: 3.5rem }
}
