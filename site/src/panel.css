.panel { grid-area: panel; display: flex; flex-direction: column; gap: 1rem; min-height: 0 }

/* It has room for both its lines, so that what's below it stays put. */
.standing { display: grid; flex: none; place-content: center; min-height: 2.4em; line-height: 1.2 }
.standing p { margin: 0; font-weight: 600; text-align: center }
.decided { color: var(--red-text) }

.scores { display: grid; grid-template-columns: 1fr 4.5rem 1fr; gap: 0.5rem; text-align: center }
.score { display: grid; padding: 0.6rem 0.25rem; border-radius: 0.6rem; transition: box-shadow 0.3s }
.score strong { font-size: 2.6rem; line-height: 1.05 }
.score small { color: inherit; opacity: 0.85 }
.score.black { background: var(--ink); color: var(--porcelain) }
.score.clear { background: var(--pale-water); color: var(--deep-water); border: 1px solid var(--water) }
.score.to-move { box-shadow: 0 0 0 3px var(--paper), 0 0 0 5px var(--vermilion) }

.reference { display: grid; gap: 0.15rem; place-content: center; justify-items: center; line-height: 1.05 }

.swatch {
  display: grid;
  place-content: center;
  width: 3.5rem;
  aspect-ratio: 1;
  border: 4px solid var(--porcelain);
  border-radius: 50%;
  background: rgb(124 129 133);
  box-shadow: 0 2px 5px #0004;
  color: white;
  font-size: 1.2rem;
  font-weight: 700;
}

.history { display: flex; flex-direction: column; gap: 0.4rem; min-height: 0 }

.history header {
  display: flex;
  align-items: baseline;
  justify-content: space-between;
  border-bottom: 1px solid var(--rule);
}

ol { margin: 0; padding: 0 0 0 2rem; overflow-y: auto; font-size: 0.95rem; line-height: 1.3 }
li { margin: 0.4rem 0; padding-left: 0.5rem; border-left: 4px solid var(--ink) }
li.by-clear { border-color: var(--water) }
li::marker { color: var(--faded) }

/* Forced colors remove fills and shadows. The reference keeps its gray, as the dishes do. */
@media (forced-colors: active) {
  .score.black { border: 1px solid }
  .score.to-move { outline: 6px solid Highlight; outline-offset: -2px }
  .swatch { forced-color-adjust: none }
}

@media (max-width: 56rem) {
  .panel { padding: 0 0.75rem }
  .standing { order: -1; margin-bottom: -0.5rem }
}

/* style.css has the rules for a phone that's held sideways. */
