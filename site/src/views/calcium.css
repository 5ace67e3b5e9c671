.calcium { display: grid; gap: 0.45rem; padding: 0.7rem 0.9rem }
header { display: flex; align-items: baseline; justify-content: space-between }
h2 { margin: 0; font-size: 1rem }
.total, .movements { margin: 0; color: var(--quiet); font-size: 0.8rem }

.bar { display: flex; height: 0.7rem; border-radius: 1rem; overflow: hidden }
.bar i { background: currentColor; transition: width 0.4s }
.in-food { color: #8fd96b }
.in-blood { color: var(--rose) }
.in-bone { color: #c4dcff }
.in-waste { color: #d0a070 }

dl { display: grid; grid-template-columns: repeat(4, 1fr); gap: 0; margin: 0; line-height: 1.3 }
dl > div { display: block }
dt { font-size: 0.8rem }
dd { margin: 0; font-weight: 600; font-variant-numeric: tabular-nums }
