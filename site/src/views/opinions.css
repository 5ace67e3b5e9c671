/* The columns line up with the bed and the pads in the picture above. */
.opinions {
  display: grid;
  grid-template-columns: 150fr repeat(3, 230fr);
  min-height: 4.5rem;
  padding-block: 0.4rem;
  font-size: 0.78rem;
}

.energy, .games { min-width: 0; padding-inline: 0.7rem }
.games { display: grid; gap: 0.2rem; align-content: start }

p {
  display: flex;
  flex-wrap: wrap;
  justify-content: space-between;
  gap: 0 0.3rem;
  margin: 0 0 0.1rem;
}

b { font-weight: 600 }
.key { margin-top: 0.3rem; font-size: 0.72rem }
.novelty { color: var(--sky) }
.comfort { color: var(--amber) }
.energy i { color: var(--mint) }
.picked { border-radius: 2px; background: #33426f; box-shadow: 0 0 0 4px #33426f }
.spurned strong { color: var(--rose); text-decoration: line-through }

.bar {
  position: relative;
  display: flex;
  height: 0.4rem;
  border-radius: 1rem;
  background: var(--raised);
}

.bar i { border-radius: 1rem; background: currentColor; transition: width 0.3s }
.bar .threshold { position: absolute; inset-block: -2px; width: 2px; color: white }

@media (max-width: 40rem) {
  .opinions { grid-template-columns: 1fr; gap: 0.2rem; align-content: start; min-height: 10.4rem }
}
