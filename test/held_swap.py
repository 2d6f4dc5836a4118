#!/usr/bin/env python3
"""S, or Enter on Swap sides, swaps once, even if it's held until the opponent has moved."""
from chromium import open_tab
from games import against, dealt

GAME = against(dealt("blossom", 42), "novice")
RIVALS_SIDE = "JSON.parse(localStorage.game).rival.side"

with open_tab() as tab:
    tab.open_game(GAME)
    tab.run("button('Swap sides').focus()")

    # The first swap disables the button that has the focus, and S has to be heard after that.
    for key, side in [("Enter", "black"), ("s", "clear")]:
        tab.key_down(key)
        tab.wait_for(f"{RIVALS_SIDE} == '{side}'", f"{key} didn't swap")
        tab.wait_for("!button('Swap sides').disabled", "the opponent didn't move")
        for _ in range(3):
            tab.key_down(key, is_repeat=True)
        tab.key_up(key)
        tab.wait_for_frame()
        assert tab.run(RIVALS_SIDE) == side, f"a held {key} swapped again"
