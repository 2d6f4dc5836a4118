#!/usr/bin/env python3
"""After a hint, Tab still walks over the tray and off it, in both directions.

A real key lets the page run between one button's blur and the next one's focus, when the hint is
on show for an instant. A page test's key doesn't.
"""
from chromium import SHIFT, open_tab
from games import TELLING_TRAY


def focus_after(tab, key, held=0):
    """Presses a key, and gives the label of whatever then has the focus."""
    tab.press(key, held)
    tab.wait_for_frame()
    return tab.run("document.activeElement.ariaLabel ?? document.activeElement.textContent")


with open_tab() as tab:
    tab.open_game(TELLING_TRAY)
    tab.run("document.querySelector('#dish-6').focus()")
    tab.press("h")
    tab.wait_for("document.activeElement.id == 'dish-1'", "the hint didn't take the focus")

    stops = tab.run("all('.targets button').map(it => it.ariaLabel)")
    for stop in stops[2:] + ["Hint"]:
        reached = focus_after(tab, "Tab")
        assert reached == stop, f"Tab went to {reached}, and not to {stop}"
    for stop in reversed(stops):
        reached = focus_after(tab, "Tab", SHIFT)
        assert reached == stop, f"Shift+Tab went to {reached}, and not to {stop}"
