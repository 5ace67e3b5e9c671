.inspector { display: grid; gap: 0.3rem; padding: 0.6rem 0.9rem 0.7rem; font-size: 0.9rem }
select { width: 100%; border-color: var(--edge); background-color: var(--raised) }
p { margin: 0 }
.reading { display: flex; justify-content: space-between }
.reading span, .advice { color: var(--quiet); font-size: 0.9em }
.advice b { color: var(--amber) }

.time-lapse {
  display: flex;
  align-items: center;
  gap: 0.6rem;
  color: var(--quiet);
  font-size: 0.8rem;
}

.time-lapse input { flex: 1; min-width: 0; min-height: 0; height: 1.2rem }
