#!/usr/bin/env python3
"""The page waits three seconds at most for the worker's script, and answers just once."""
import contextlib
import threading
import time

from chromium import open_tab
from games import MIDGAME, against

GAME = against(MIDGAME, "student")
REPLY = "Add water to F. Leaves F pale, at 1/4 ink."

PRELUDE = """
  const press = selector => document.querySelector(selector).click()

  // Any job that's large enough to hold a tray takes this much longer, as it would on a slow phone.
  let extraSeconds = 0, searches = 0
  const postMessage = Worker.prototype.postMessage
  Worker.prototype.postMessage = function (job, ...rest) {
    const isSearch = JSON.stringify(job).match(/:[1-9]/g)?.length > 20
    searches += isSearch
    setTimeout(() => postMessage.call(this, job, ...rest), isSearch ? extraSeconds * 1000 : 0)
  }
"""


@contextlib.contextmanager
def open_held_back(*delays):
    """Gives a tab and a function that lets the worker's script come now.

    Until then, each request for it takes the next of these many seconds, or else the last.
    """
    delays = list(delays)
    released = threading.Event()

    def hold(headers):
        if headers["Sec-Fetch-Dest"] == "worker":
            released.wait(delays.pop(0) if len(delays) > 1 else delays[0])

    with open_tab(hold) as tab:
        tab.call("Network.enable")
        tab.call("Network.setCacheDisabled", cacheDisabled=True)
        tab.open_game(GAME, PRELUDE)
        tab.stop_painting()
        try:
            yield tab, released.set
        finally:
            released.set()


def seconds_until(tab, control, condition):
    start = time.monotonic()
    tab.run(f"press('{control}')")
    tab.wait_for(condition, f"nothing came of pressing {control}")
    return time.monotonic() - start


def seconds_to_reply(tab):
    return seconds_until(tab, "#dish-6", f"texts('.history li')[0] == '{REPLY}'")


def seconds_to_hint(tab):
    is_hinted = "texts('.prompt p')[0].startsWith('Hint: Open A–D.')"
    return seconds_until(tab, ".controls button", is_hinted)


def expect(is_right, story):
    if not is_right:
        failures.append(f"{ask.__name__} is {taken:.1f} {story}")


failures = []
for ask, moves in [(seconds_to_reply, 8), (seconds_to_hint, 6)]:
    with open_held_back(20) as (tab, release):
        taken = ask(tab)
        expect(taken < 5, "when the script is held back")
        release()
        time.sleep(2)
        assert tab.run("texts('.history li').length") == moves

    # A search that's called off takes its worker with it, so the script is needed again.
    with open_held_back(0, 20) as (tab, _):
        tab.run("extraSeconds = 60; press('#dish-0')")
        tab.wait_for("searches == 1", "the opponent didn't think in a worker")
        tab.run("extraSeconds = 0; press('.controls button:nth-child(2)')")
        taken = ask(tab)
        expect(taken < 5, "when the script came once, and is then held back")

    # The limit is on the script alone, so the page doesn't take over a search that's under way.
    with open_held_back(1) as (tab, _):
        tab.run("extraSeconds = 4")
        taken = ask(tab)
        expect(taken > 4 and tab.run("searches") == 1, "when only the thinking is slow")

assert not failures, failures
