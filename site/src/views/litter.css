.litter { display: grid; gap: 0.6rem }
h2 { margin: 0 }

.kid {
  display: flex;
  align-items: center;
  gap: 1rem;
  padding: 0.5rem 0.9rem;
  border: 1px solid var(--edge);
  border-radius: 12px;
  background: var(--raised);
  text-align: start;
  white-space: normal;
}

.kid:hover { border-color: var(--amber) }
.kid canvas { flex: none; width: 5rem }
.kid span { color: var(--quiet); font-size: 0.9rem }
.kid strong { display: block; color: white; font-size: 1.05rem }

/* This is only here to hear clicks, and takes no room. */
.question { display: contents }
