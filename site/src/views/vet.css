.readiness { display: grid; gap: 0.1rem; font-size: 0.8rem }
.bars { display: flex; align-items: end; gap: 1px; height: 1.2rem; background: var(--panel) }
.bars i { width: 2px; background: #7f9bd0; transition: height 0.4s }
.bars .ready { background: var(--mint) }

.checkup { border: 1px solid var(--mint); background: none; color: var(--mint) }
.checkup.due { background: var(--mint); color: #04261a; font-weight: 700 }

.report { display: grid; gap: 0.7rem }
.report canvas { border-radius: 10px }
.report h2, .report p { margin: 0 }
.report p { color: var(--quiet); font-size: 0.9rem }

.report .weakest {
  display: grid;
  padding: 0.5rem 0.8rem;
  border-radius: 10px;
  background: var(--raised);
  font-size: 1rem;
}

.weakest strong { color: white }
.weakest span { color: var(--rose) }
.passed .weakest span { color: var(--mint) }
footer { display: flex; flex-wrap: wrap; justify-content: end; gap: 0.5rem }
