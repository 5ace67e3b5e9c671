.diary { --background: var(--panel); --card: var(--panel); --border: var(--edge); --muted: var(--raised); grid-column: 1 / -1; padding: 0.7rem 0.9rem; font-size: 0.9rem }
h2 { margin: 0 0 0.4rem; font-size: 1rem }
