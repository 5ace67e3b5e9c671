/* On a wide screen the bar lies over the nursery's sky. */
.stage-bar {
  position: absolute;
  z-index: 1;
  inset: 0 0 auto;
  display: flex;
  align-items: start;
  justify-content: space-between;
  gap: 0.6rem;
  padding: 0.6rem;
  pointer-events: none;
}

.caption {
  display: grid;
  max-width: 21rem;
  padding: 0.35rem 0.65rem;
  border-radius: 10px;
  background: rgb(11 16 32 / 0.72);
  line-height: 1.35;
}

.caption span { color: #cbd5f0; font-size: 0.83rem }
.controls { display: grid; flex: none; gap: 0.4rem; width: 17rem; outline: none; pointer-events: auto }
.controls button { padding-inline: 0.4rem; white-space: nowrap }
.controls .primary { font-weight: 700 }
.ask { display: grid; grid-template-columns: 1fr 1.1fr; gap: 0.4rem }
.watch { display: grid; grid-template-columns: 1fr 1.7fr 1fr; gap: 0.4rem }
.controls button:not(.primary) { border-color: var(--edge); background: var(--raised) }
.controls button:not(.primary):disabled { background: var(--panel); color: #7684a8; opacity: 1 }
.controls button[aria-pressed="true"] { border-color: var(--amber); color: var(--amber) }

/* Smaller labels keep the buttons clear of the sun lamp. */
@media (width > 44rem) {
  .controls button { font-size: 0.875rem }
}

/* The buttons go on top, where a longer caption can't move them. */
@media (max-width: 44rem) {
  .stage-bar { position: static; flex-direction: column-reverse; justify-content: start; min-height: 10rem }
  .caption { max-width: none; padding: 0; background: none }
  .controls { width: 100% }

  /* A wrapped night's caption takes two lines, and mustn't push the picture down. */
  .caption span { min-height: 2.25rem; line-height: 1.125rem }
}
