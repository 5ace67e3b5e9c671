/* On a wide screen the bar lies over the nursery's sky. */
.stage-bar {
  position: absolute;
  z-index: 1;
  inset: 0 0 auto;
  display: flex;
  align-items: start;
  justify-content: space-between;
  gap: 0.6rem;
  padding: 0.6rem;
  pointer-events: none;
}

.caption {
  display: grid;
  max-width: 21rem;
  padding: 0.35rem 0.65rem;
  border-radius: 10px;
  background: rgb(11 16 32 / 0.72);
  line-height: 1.35;
}

.caption span { color: #cbd5f0; font-size: 0.83rem }
.controls { display: flex; flex: none; gap: 0.4rem; pointer-events: auto }
.controls .primary { min-width: 9.2rem; font-weight: 700 }
.controls button:not(.primary) { border-color: var(--edge); background: var(--raised) }
.controls button[aria-pressed="true"] { border-color: var(--amber); color: var(--amber) }

@media (max-width: 44rem) {
  .stage-bar { position: static; min-height: 6.6rem }
  .caption { padding: 0; background: none }
  .controls { flex-wrap: wrap-reverse; width: 9.2rem }
  .controls button { flex: 1 }
}
