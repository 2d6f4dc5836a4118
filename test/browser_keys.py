#!/usr/bin/env python3
"""With Alt, Ctrl or Meta held, the page neither acts on any of its keys nor cancels one."""
from chromium import ALT, ARROWS, CTRL, META, SHIFT, open_tab
from games import against, dealt

# It's Black's turn against an opponent, so each shortcut has something to do.
GAME = against(dealt("star", 1, "C D"), "novice")
SHORTCUTS = ["h", "u", "s", "?"]

# Each mix of Alt, Ctrl and Meta, with and without Shift.
CHORDS = [held for held in range(1 + ALT + CTRL + META + SHIFT) if held & (ALT | CTRL | META)]

# This hears a key after the page has, and then stops the browser from acting on it.
PRELUDE = """
  let wasCanceled = null
  addEventListener('load', () => addEventListener('keydown', event => {
    wasCanceled = event.defaultPrevented
    event.preventDefault()
  }))

  const state = () => [document.activeElement.id, document.body.innerHTML, localStorage.game]
"""


def outcome_of(tab, place, key, held):
    """Says whether the page canceled the key, and whether anything changed."""
    tab.run(f"wasCanceled = null; document.querySelector('{place}').focus()")
    before = tab.run("state()")
    tab.press(key, held)
    return tab.run("wasCanceled"), tab.run("state()") != before


with open_tab() as tab:
    tab.open_game(GAME, PRELUDE)
    tab.wait_for("document.readyState == 'complete'", "the page didn't load")
    tab.stop_painting()
    for place in ["#dish-6", "#gate-12", ".targets"]:
        for key in ARROWS + SHORTCUTS:
            for held in CHORDS:
                outcome = outcome_of(tab, place, key, held)
                assert outcome == (False, False), f"{key} with {held} held, on {place}: {outcome}"

    for key in ARROWS + ["u", "s"]:
        assert outcome_of(tab, "#dish-6", key, 0) == (True, True), f"a plain {key} wasn't taken"
