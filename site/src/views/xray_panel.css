canvas { cursor: crosshair }

.legend {
  display: flex;
  flex-wrap: wrap;
  justify-content: center;
  gap: 0 1rem;
  margin: 0;
  padding: 0 0 0.5rem;
  list-style: none;
  background: #0a1c38;
  color: var(--quiet);
  font-size: 0.8rem;
}

.legend li { display: flex; align-items: center; gap: 0.4rem; margin: 0 }

.legend li::before {
  content: "";
  width: 1.1rem;
  height: 0.45rem;
  border-radius: 1rem;
  background: #c4dcff;
}

.legend .loaded::before { border: 2px solid #ff9d2e }
.legend .thinning::before { border: 2px solid #b45cff }
.legend .ready::before { background: var(--mint) }

.exposure {
  margin: 0;
  padding: 0.45rem 0.6rem 0;
  background: #040a18;
  color: #c4dcff;
  font-size: 0.83rem;
  text-align: center;
}
