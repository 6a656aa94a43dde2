.level { display: grid; justify-items: start; gap: 0.15rem }
.level select { width: auto }
.level small { font-weight: 600; white-space: nowrap }
