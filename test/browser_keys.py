#!/usr/bin/env python3
"""With Alt, Ctrl or Meta held, the page neither acts on any of its keys nor cancels one."""
from chromium import open_tab
from games import against, dealt

# It's Black's turn against an opponent, so each shortcut has something to do.
GAME = against(dealt("star", 1, "C D"), "novice")
ARROWS = ["ArrowLeft", "ArrowRight", "ArrowUp", "ArrowDown"]
SHORTCUTS = ["h", "u", "s", "?"]

# Each mix of Alt (1), Ctrl (2) and Meta (4), with and without Shift (8).
CHORDS = [held for held in range(1, 16) if held != 8]

# This hears a key after the page has, and then stops the browser from acting on it.
PRELUDE = """
  let wasCanceled = null
  addEventListener('load', () => addEventListener('keydown', event => {
    wasCanceled = event.defaultPrevented
    event.preventDefault()
  }))

  const state = () => [document.activeElement.id, document.body.innerHTML, localStorage.game]
"""


def press(tab, place, key, held):
    """Says whether the page canceled the key, and whether anything changed."""
    tab.run(f"wasCanceled = null; document.querySelector('{place}').focus()")
    before = tab.run("state()")
    for kind in ["keyDown", "keyUp"]:
        tab.call("Input.dispatchKeyEvent", type=kind, key=key, modifiers=held)
    return tab.run("wasCanceled"), tab.run("state()") != before


with open_tab() as tab:
    tab.open_game(GAME, PRELUDE)
    tab.wait_for("document.readyState == 'complete'", "the page didn't load")
    tab.call("Emulation.setFocusEmulationEnabled", enabled=True)

    # The first frame sizes the canvas. Any more would only slow the presses down.
    tab.wait_for("document.querySelector('canvas').hasAttribute('width')", "nothing was painted")
    tab.run("requestAnimationFrame = () => 0")
    for place in ["#dish-6", "#gate-12", ".targets"]:
        for key in ARROWS + SHORTCUTS:
            for held in CHORDS:
                outcome = press(tab, place, key, held)
                assert outcome == (False, False), f"{key} with {held} held, on {place}: {outcome}"

    for key in ARROWS + ["u", "s"]:
        assert press(tab, "#dish-6", key, 0) == (True, True), f"a plain {key} wasn't taken"
