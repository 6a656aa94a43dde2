.nest {
  width: 100%;
  max-width: 42rem;
  margin-inline: auto;
  justify-items: center;
  text-align: center;
  gap: 1.5rem;
  padding-block: 2rem;
}

.nest > button { justify-self: center }
.eggs { display: flex; flex-wrap: wrap; justify-content: center; gap: 0.5rem; width: 100% }

.eggs label {
  position: relative;
  flex: 0 0 max(4.5rem, 20% - 0.5rem);
  display: grid;
  grid-template-columns: 1fr;
  justify-items: center;
  gap: 0.25rem;
  padding: min(0.9rem, 2.5%);
  border: 2px solid transparent;
  border-radius: var(--radius);
  white-space: nowrap;
  cursor: pointer;
}

.eggs input {
  position: absolute;
  inset: 0;
  width: 100%;
  height: 100%;
  margin: 0;
  opacity: 0;
  cursor: pointer;
}

.eggs label:has(:checked) { border-color: var(--primary); background: var(--accent) }
.eggs label:has(:focus-visible) { outline: 2px solid var(--ring); outline-offset: 2px }

@media (prefers-reduced-motion: no-preference) {
  .eggs label:has(:checked) :global(svg) { transform-origin: 50% 90%; animation: wobble 0.4s 3 }
}

@keyframes wobble { 25% { rotate: -7deg } 75% { rotate: 7deg } }
