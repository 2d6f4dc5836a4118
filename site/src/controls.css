.controls { display: flex; flex-wrap: wrap; gap: 0.4rem }
button { flex: 1 1 30% }
button:not(.primary, :hover) { background: var(--porcelain) }
