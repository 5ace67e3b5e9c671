.diary {
  --border: var(--edge);
  --muted: var(--raised);
  grid-column: 1 / -1;
  padding: 0.7rem 0.9rem;
  font-size: 0.9rem;
}

h2 { margin: 0 0 0.4rem; font-size: 1rem }
.diary :global(:is(tr, th, td)) { background: var(--panel) }

@media (min-width: 40rem) {
  .diary :global(:is(th, td)) { padding-inline: 0.5rem; white-space: normal }
}
