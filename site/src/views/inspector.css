.inspector { display: grid; gap: 0.3rem; padding: 0.6rem 0.9rem 0.7rem; font-size: 0.9rem }
select { width: 100%; border-color: var(--edge); background-color: var(--raised) }
p { margin: 0 }
.reading { display: flex; justify-content: space-between }
.reading span, .advice { color: var(--quiet); font-size: 0.9em }
.advice b { color: var(--amber) }
