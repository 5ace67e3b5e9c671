.ending { display: grid; justify-items: center; gap: 0.6rem; padding: 1.2rem; text-align: center }
h2 { margin: 0; font-size: 1.6rem; outline: none }
p { margin: 0; color: var(--quiet) }
dl { display: flex; flex-wrap: wrap; justify-content: center; gap: 0.5rem 2.2rem; margin: 0.3rem 0 }
dl > div { display: flex; flex-direction: column-reverse }
dt { color: var(--quiet); font-size: 0.85rem }
dd { margin: 0; color: var(--mint); font-size: 1.7rem; font-weight: 700; line-height: 1.1 }
