form { max-width: none }
.problem { display: flex; flex-wrap: wrap; align-items: center; gap: 0.5rem }
.problem input { width: 5.5rem; font-weight: 600; text-align: center }
.catches { display: flex; flex: 1 1 16rem; flex-wrap: wrap; align-items: center; gap: 0.3rem }
.catches small { color: var(--muted-foreground) }
.suggested-level { display: flex; align-items: center; gap: 0.5rem }
.suggested-level select { width: auto }
