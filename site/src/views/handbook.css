.handbook { width: 38rem }
h2 { margin: 0 0 0.5rem; outline: none }
p, dd { margin: 0; color: #cbd5f0; font-size: 0.93rem }
dl { display: block; margin: 0 0 1rem }
dt { margin-top: 0.7rem; color: var(--amber); font-weight: 700 }
