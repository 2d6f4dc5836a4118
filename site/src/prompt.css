/* It has room for its longest text, so that what's below it stays put. */
.prompt { display: grid; flex: none; place-content: start; gap: 0.3rem; min-height: 11rem }

h2 { margin: 0; font-size: 1.45rem }
p { margin: 0; line-height: 1.35 }
button { justify-self: start; margin-top: 0.5rem }
.notable { color: var(--red-text); font-weight: 600 }

@media (max-width: 56rem) {
  .prompt { order: -1; min-height: 9.75rem }
}

/* style.css has the rules for a phone that's held sideways. */
