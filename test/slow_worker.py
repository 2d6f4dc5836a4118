#!/usr/bin/env python3
"""The page waits three seconds at most for the worker's script, and answers just once."""
import contextlib
import threading
import time

from chromium import open_tab

POURS = [{"pour": it} for it in [4, 1, 2, 1, 3, 4]]
RIVAL = {"side": "clear", "skill": "student"}
GAME = {"opening": {"dealt": ["blossom", 42]}, "rival": RIVAL, "moves": POURS}
REPLY = "Add water to F. Leaves F pale, at 1/4 ink."

# The canvas isn't painted, since that would compete with the search.
PRELUDE = """
  requestAnimationFrame = () => 0
  const texts = selector => [...document.querySelectorAll(selector)].map(it => it.textContent)
  const press = selector => document.querySelector(selector).click()
"""


@contextlib.contextmanager
def open_held_back(seconds):
    """Gives a tab whose worker's script takes this long, and a function that lets it come now."""
    released = threading.Event()

    def hold(headers):
        if headers["Sec-Fetch-Dest"] == "worker":
            released.wait(seconds)

    with open_tab(hold) as tab:
        tab.open_game(GAME, PRELUDE)
        try:
            yield tab, released.set
        finally:
            released.set()


def seconds_until(tab, control, condition):
    start = time.monotonic()
    tab.run(f"press('{control}')")
    tab.wait_for(condition, f"nothing came of pressing {control}")
    return time.monotonic() - start


def seconds_to_reply(tab):
    return seconds_until(tab, "#dish-6", f"texts('.history li')[0] == '{REPLY}'")


def seconds_to_hint(tab):
    return seconds_until(tab, ".controls button", "texts('.prompt p')[0].startsWith('Hint: Open A–D.')")


for ask, moves in [(seconds_to_reply, 8), (seconds_to_hint, 6)]:
    with open_held_back(20) as (tab, release):
        taken = ask(tab)
        assert taken < 5, f"{ask.__name__} is {taken:.1f}"
        release()
        time.sleep(2)
        assert tab.run("texts('.history li').length") == moves
