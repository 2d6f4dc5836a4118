.controls { display: flex; flex-wrap: wrap; gap: 0.4rem }

/* Three go in a row if their names fit, and the gaps keep out a fourth. */
button { flex: 1 1 25%; gap: 0.25rem; padding-inline: 0.25rem; border: 1px solid var(--rule) }
button:not(.primary, :hover) { background: var(--porcelain) }
