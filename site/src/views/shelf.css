.shelf { display: grid; grid-template-columns: repeat(6, minmax(0, 1fr)); gap: 0.5rem }

.toy {
  position: relative;
  display: grid;
  justify-items: center;
  align-content: start;
  gap: 0;
  padding: 0.4rem 0.3rem;
  border: 1px solid var(--edge);
  border-radius: 12px;
  background: var(--panel);
  line-height: 1.25;
  text-align: center;
  cursor: grab;
  user-select: none;
}

.toy:hover:enabled { background: var(--raised) }

.toy[aria-pressed="true"] {
  border-color: var(--amber);
  outline: 1px solid var(--amber);
  background: var(--raised);
}

.toy canvas { width: 5.4rem }
.toy strong { font-size: clamp(0.76rem, 1.1vw, 0.88rem) }
.toy small { color: var(--quiet); font-size: 0.76rem }
.toy .novelty { color: var(--sky) }
.toy .stale { color: var(--rose) }

.toy.out::after {
  content: "Out";
  position: absolute;
  top: 0.3rem;
  left: 0.3rem;
  padding: 0 0.35rem;
  border-radius: 1rem;
  background: var(--edge);
  font-size: 0.68rem;
}

.carried {
  position: fixed;
  z-index: 10;
  width: 10rem;
  translate: -50% -60%;
  pointer-events: none;
  filter: drop-shadow(0 6px 8px rgb(0 0 0 / 0.5));
}

@media (max-width: 40rem) {
  .shelf { grid-template-columns: repeat(3, minmax(0, 1fr)) }
}
