#!/usr/bin/env python3
"""After a hint, Tab still walks over the tray and off it, in both directions.

A real key lets the page run between one button's blur and the next one's focus, when the hint is
on show for an instant. A page test's key doesn't.
"""
from chromium import open_tab
from games import TELLING_TRAY

SHIFT = 8


def press(tab, key, code, held=0):
    """Gives the label of whatever then has the focus."""
    for kind in ["keyDown", "keyUp"]:
        stroke = {"type": kind, "key": key, "windowsVirtualKeyCode": code, "modifiers": held}
        tab.call("Input.dispatchKeyEvent", **stroke)
    tab.wait_for_frame()
    return tab.run("document.activeElement.ariaLabel ?? document.activeElement.textContent")


with open_tab() as tab:
    tab.open_game(TELLING_TRAY)
    tab.call("Emulation.setFocusEmulationEnabled", enabled=True)
    tab.run("document.querySelector('#dish-6').focus()")
    press(tab, "h", 72)
    tab.wait_for("document.activeElement.id == 'dish-1'", "the hint didn't take the focus")

    stops = tab.run("[...document.querySelectorAll('.targets button')].map(it => it.ariaLabel)")
    for stop in stops[2:] + ["Hint"]:
        reached = press(tab, "Tab", 9)
        assert reached == stop, f"Tab went to {reached}, and not to {stop}"
    for stop in reversed(stops):
        reached = press(tab, "Tab", 9, SHIFT)
        assert reached == stop, f"Shift+Tab went to {reached}, and not to {stop}"
