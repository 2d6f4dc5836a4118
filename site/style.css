@import "stet/look";

@palette { color: #b23a26; gray: warm; buttons: ink }

:root {
  --font-sans: "Iowan Old Style", Palatino, "Palatino Linotype", "Times New Roman", serif;
  --font-heading: var(--font-sans);
  --font-size: 1.0625rem;
  --ink: #17161a;
  --paper: #efe8d8;
  --porcelain: #f9f5ec;
  --pale-water: #d9f0fa;
  --water: #6fb7d6;
  --deep-water: #14506b;
  --faded: #675c4b;
  --rule: #d3c8b0;
  --red-text: #a5321f; /* For words that should be noticed, such as a warning or a hint. */
  --vermilion: #c2402a; /* The canvas's own red, as in paint/brush.stet. */

  /*
   * On a much smaller Pond, the gates would cover the dishes.
   *
   * A media query can't read a variable, so two sizes below are worked out by hand, and have to
   * change with this one, which is 15rem at the usual font size.
   * - 248px is this tray with the page's padding, 0.25rem above and below.
   * - 30.5rem is this tray with --least-column beside it.
   */
  --least-board: 240px;
  --least-column: 15.5rem; /* Sideways, it's 14.5rem, with the gap and the page's padding. */
}

/* The tray is as large as the window allows, with a column beside it. */
main {
  display: grid;
  grid-template: "board title" auto "board panel" minmax(0, 1fr) / var(--board) 23rem;
  --board: min(max(100dvh, 36rem) - 2rem, 100vw - 28rem);
  gap: 1rem 2.5rem;
  justify-content: center;
  height: max(100dvh, 36rem);
  padding: 1rem;
  background: radial-gradient(circle at 35% 45%, #f7f2e6, var(--paper) 55%, #e4dac3) fixed;
  color: var(--ink);
}

main > header { grid-area: title; padding-top: 1rem }
main > .board { grid-area: board; align-self: center }

dialog { width: 38rem; background: var(--porcelain) }
.faded, small { color: var(--faded) }

h1 { font-size: 1.9rem; font-weight: 600; letter-spacing: -0.01em }
h1 span { color: var(--deep-water); font-style: italic; font-weight: 400 }

@media (max-width: 56rem) {
  main {
    grid-template: "title" "board" "panel" / minmax(0, 40rem);
    gap: 0.5rem;
    height: auto;
    padding: 0.25rem 0.25rem 2rem;
  }

  main > header { padding-top: 0.5rem; text-align: center }
  h1 { font-size: 1.5rem }
}

/* A split screen has no room for the column, so that goes below a tray that's as tall as will fit. */
@media (orientation: landscape) and (width < 30.5rem) {
  main > .board { justify-self: center; width: clamp(var(--least-board), 100svh - 0.5rem, 100%) }
}

/*
 * A phone that's held sideways. The tray stays put, while the column beside it scrolls.
 *
 * A media query can't be given a name, so the panel's and the prompt's rules for it are here too.
 * Their own sheets come later, and `main` in front lets these outrank them.
 */
@media (orientation: landscape) and (max-height: 30rem) and (min-width: 30.5rem) and (max-width: 64rem) {
  main {
    grid-template: "board title" auto "board panel" 1fr / var(--board) minmax(0, 26rem);
    --board: max(var(--least-board), min(100svh - 0.5rem, 100vw - var(--least-column)));
    gap: 0.4rem 0.5rem;
    height: auto;
    min-height: 100svh;
    padding: 0.25rem;
  }

  main > header { padding-top: 0.25rem; text-align: center }
  main > .board { position: sticky; top: 0.25rem; align-self: start }
  h1 { font-size: 1.1rem }

  main .panel { gap: 0.6rem; padding: 0 0.4rem; font-size: 0.9rem }
  main .standing { margin-bottom: 0; font-size: 0.85rem }
  main .scores { grid-template-columns: 1fr 3.75rem 1fr; gap: 0.4rem; line-height: 1.15 }
  main .score { padding: 0.25rem 0.1rem }
  main .score strong { font-size: 1.6rem }
  main .swatch { width: 2.25rem; border-width: 2px; font-size: 0.9rem }
  main :is(.scores, .history) small { font-size: 0.8rem }

  main .prompt { order: 0; gap: 0.2rem; min-height: 10rem }
  main .prompt h2 { font-size: 1.15rem }
}

/* A tray that's taller than the window scrolls with the page, so that all of it can be seen. */
@media (height < 248px) {
  main > .board { position: relative; top: 0 }
}

/* In a short window, a match's totals take the title's place, which is left for screen readers. */
@media (orientation: landscape) and (max-height: 45rem) {
  main:has(.standing) { row-gap: 0 }
  main:has(.standing) > header { height: 0; padding: 0; overflow: hidden }
}
