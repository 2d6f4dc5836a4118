#!/usr/bin/env python3
"""S, or Enter on Swap sides, swaps once, even if it's held until the opponent has moved."""
from chromium import open_tab
from games import against, dealt

GAME = against(dealt("blossom", 42), "novice")
BUTTON = "[...document.querySelectorAll('button')].find(it => it.textContent == 'Swap sides')"
RIVALS_SIDE = "JSON.parse(localStorage.game).rival.side"
ENTER = {"key": "Enter", "text": "\r", "windowsVirtualKeyCode": 13}
S = {"key": "s", "text": "s"}

with open_tab() as tab:
    tab.open_game(GAME)
    tab.call("Emulation.setFocusEmulationEnabled", enabled=True)
    tab.run(f"{BUTTON}.focus()")

    # The first swap disables the button that has the focus, and S has to be heard after that.
    for key, side in [(ENTER, "black"), (S, "clear")]:
        tab.call("Input.dispatchKeyEvent", type="keyDown", **key)
        tab.wait_for(f"{RIVALS_SIDE} == '{side}'", f"{key['key']} didn't swap")
        tab.wait_for(f"!{BUTTON}.disabled", "the opponent didn't move")
        for _ in range(3):
            tab.call("Input.dispatchKeyEvent", type="keyDown", autoRepeat=True, **key)
        tab.call("Input.dispatchKeyEvent", type="keyUp", **key)
        tab.wait_for_frame()
        assert tab.run(RIVALS_SIDE) == side, f"a held {key['key']} swapped again"
