/* Only the settings scroll, so that Begin and its warning stay in sight. */
.setup[open], form { display: flex; flex-direction: column; min-height: 0 }

/* The padding leaves room for a tile's focus ring. */
.settings { display: grid; gap: inherit; margin: -4px; padding: 4px; overflow-y: auto; scroll-padding: 4px }

fieldset { display: flex; flex-direction: row; gap: 0.4rem; padding: 0; border: 0 }
fieldset:disabled { opacity: 0.45 }

/* Each choice is a tile, with its radio button stretched unseen over it. */
label {
  position: relative;
  display: flex;
  flex: 1;
  flex-direction: column;
  align-items: center;
  gap: 0;
  padding: 0.5rem 0.1rem;
  border: 1px solid var(--rule);
  border-radius: 0.5rem;
  text-align: center;
}

input { position: absolute; inset: 0; width: 100%; height: 100%; margin: 0; opacity: 0 }
label:has(:checked) { background: var(--ink); color: var(--porcelain) }
label:has(:focus-visible) { outline: 2px solid var(--ring); outline-offset: 2px }
small { color: inherit; pointer-events: none }

.warning { margin-bottom: 0; color: var(--red-text); font-weight: 600 }

/* Forced colors would remove the fill, so it's made of the person's own colors instead. */
@media (forced-colors: active) {
  label:has(:checked) {
    forced-color-adjust: none;
    border-color: CanvasText;
    outline-color: CanvasText;
    background: Highlight;
    color: HighlightText;
  }
}

@media (max-width: 30rem) {
  .opponents { display: grid; grid-template-columns: 1fr 1fr }
}

/*
 * In a short window, each legend stands beside its tiles, so that every choice shows or nearly
 * does. This is meant to have no least width. The sideways layout in style.css needs one to fit a
 * column beside the tray, but the dialog is just as short of height in a narrower window.
 */
@media (orientation: landscape) and (max-height: 30rem) and (max-width: 64rem) {
  .setup { padding: 0.75rem 1rem }
  form { gap: 0.4rem }
  h2 { margin: 0 }
  legend { float: left; align-self: center; width: 4rem; margin: 0; padding: 0 }
  label { padding: 0.2rem 0.1rem; line-height: 1.15 }
  footer { margin: 0; padding-top: 0.4rem }
}
