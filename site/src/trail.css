.trail { display: flex; flex-wrap: wrap; gap: calc(var(--stone-size, 1.75rem) / 5) }

.stone {
  display: grid;
  flex: none;
  place-items: center;
  width: var(--stone-size, 1.75rem);
  height: var(--stone-size, 1.75rem);
  border-radius: 50%;
  font-size: calc(var(--stone-size, 1.75rem) * 0.6);
  font-weight: 700;
  line-height: 1;
}

.stone :global(svg) { width: 65%; height: 65% }
.cured { background: #ffd045; color: #6b4700 }
.cured :global(svg) { fill: #fff }
.skipped { background: #ffeaa6; color: #6b4700 }
.current { background: var(--primary); color: var(--primary-foreground) }
.ahead { background: light-dark(#0000001a, #ffffff26) }
