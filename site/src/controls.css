.controls { display: flex; flex-wrap: wrap; gap: 0.4rem }
button { flex: 1 1 30%; border: 1px solid var(--rule) }
button:nth-child(-n + 2) { flex-basis: 45% }
button:not(.primary, :hover) { background: var(--porcelain) }
