.choices { display: grid; gap: 0.4rem; margin: 1rem 0 }
.choices button { justify-content: space-between; min-height: 2.75rem }
.choices button:not(:hover) { background: var(--paper) }
.solved { padding: 0.1rem 0.4rem; border: 2px solid; border-radius: 4px; color: var(--red-text); rotate: -4deg }
