.planner { min-width: 0; margin: 0; display: grid; gap: 0.6rem; padding: 0.6rem 0.8rem 0.8rem }

.choices { display: grid; grid-template-columns: 1fr 1fr 1.35fr auto; gap: 0.5rem 1rem }
.choice { display: grid; grid-row: span 2; grid-template-rows: subgrid; gap: 0.2rem; min-width: 0 }
.choice > span { align-self: end; color: var(--quiet); font-size: 0.8rem }
.segmented { display: flex; width: 100%; background: var(--space) }
.segmented button { flex: 1; min-width: 0; padding-inline: 0 }
.segmented button[aria-pressed="true"] { background: #3a4a7d; color: white }

.wrap label {
  display: flex;
  align-items: center;
  justify-content: center;
  gap: 0.4rem;
  width: 5.25rem;
  border-radius: var(--radius);
  background: var(--space);
}

.days { display: grid; grid-template-columns: repeat(7, minmax(0, 1fr)); gap: 0.3rem }

.day {
  display: grid;
  justify-items: center;
  gap: 0;
  padding: 0.3rem 0;
  border: 1px solid var(--edge);
  border-radius: 10px;
  background: var(--raised);
  line-height: 1.25;
}

.day strong { font-size: 0.88rem }
.day small { color: var(--amber) }
.day.today { border-color: var(--amber); outline: 1px solid var(--amber); opacity: 1 }
.day:hover:enabled { border-color: var(--quiet) }
.day[aria-pressed="true"] { background: var(--space) }
.day[aria-pressed="true"] small { color: var(--sky) }

@media (max-width: 40rem) {
  .choices { grid-template-columns: repeat(6, minmax(0, 1fr)) }
  .choice { grid-column: span 3 }
  .feed { grid-column: span 4 }
  .wrap { grid-column: span 2 }
  .wrap label { width: auto }
}
