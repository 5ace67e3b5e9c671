canvas { cursor: crosshair }

.legend { display: flex; flex-wrap: wrap; justify-content: center; gap: 0 1rem; margin: 0; padding: 0 0 0.5rem; list-style: none; background: #0a1c38; color: var(--quiet); font-size: 0.8rem }
.legend li { display: flex; align-items: center; gap: 0.4rem; margin: 0 }
.legend li::before { content: ""; width: 1.1rem; height: 0.45rem; border-radius: 1rem; background: #c4dcff }
.legend .loaded::before { border: 2px solid #ff9d2e }
.legend .thinning::before { border: 2px solid #b45cff }
.legend .ready::before { background: var(--mint) }

.inspector { display: grid; gap: 0.4rem; padding: 0.7rem 0.9rem; font-size: 0.9rem }
.inspector select { width: 100%; background-color: var(--raised); border-color: var(--edge) }
.inspector p { margin: 0 }
.reading { display: flex; justify-content: space-between }
