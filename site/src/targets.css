.targets { position: absolute; inset: 0; outline: none }

button {
  position: absolute;
  aspect-ratio: 1;
  min-height: 0;
  min-width: 25px; /* A finger needs 24, and a little more allows for rounding. */
  translate: -50% -50%;
  border-radius: 50%;
  background: none;
  cursor: pointer;
  touch-action: manipulation;
  -webkit-tap-highlight-color: transparent;
}

button[aria-disabled="true"] { cursor: default }
button:focus-visible { outline: 3px dashed white; outline-offset: 6px }
