#!/usr/bin/env python3
"""The page waits three seconds at most for the worker's script, and answers just once."""
import contextlib
import time

from chromium import WorkerScript, open_tab
from games import MIDGAME, against

GAME = against(MIDGAME, "student")
REPLY = "Add water to F. Leaves F pale, at 1/4 ink."

# Counts the searches that go to a worker, and makes each take longer, as it would on a slow phone.
# A job starts with a number for its code. The first is always the empty job of thinking.stet, which
# waits for the script, so any other is a search.
PRELUDE = """
  let extraSeconds = 0, searches = 0, emptyJob
  const postMessage = Worker.prototype.postMessage
  Worker.prototype.postMessage = function (job, ...rest) {
    emptyJob ??= job[0]
    const isSearch = job[0] != emptyJob
    searches += isSearch
    setTimeout(() => postMessage.call(this, job, ...rest), isSearch ? extraSeconds * 1000 : 0)
  }

  const dish = letter => all('.targets button').find(it => it.ariaLabel.endsWith(` ${letter}`))
"""


@contextlib.contextmanager
def open_with(script):
    with open_tab(script) as tab:
        tab.call("Network.enable")
        tab.call("Network.setCacheDisabled", cacheDisabled=True)
        tab.open_game(GAME, PRELUDE)
        tab.stop_painting()
        yield tab


def seconds_until(tab, control, condition):
    start = time.monotonic()
    tab.run(f"{control}.click()")
    tab.wait_for(condition, f"nothing came of pressing {control}")
    return time.monotonic() - start


def seconds_to_reply(tab):
    return seconds_until(tab, "dish('G')", f"texts('.history li')[0] == '{REPLY}'")


def seconds_to_hint(tab):
    is_hinted = "texts('.prompt p')[0].startsWith('Hint: Open A–D.')"
    return seconds_until(tab, "button('Hint')", is_hinted)


def check_held_back(ask, moves_after):
    script = WorkerScript(delays=[20])
    with open_with(script) as tab:
        taken = ask(tab)
        assert taken < 5, f"{ask.__name__} is {taken:.1f} when the script is held back"
        script.release()
        time.sleep(2)
        assert tab.run("all('.history li').length") == moves_after, "the late worker moved too"


def check_held_back_later(ask):
    """A search that's called off takes its worker with it, so the script is needed again."""
    with open_with(WorkerScript(delays=[0, 20])) as tab:
        tab.run("extraSeconds = 60; dish('A').click()")
        tab.wait_for("searches == 1", "the opponent didn't think in a worker")
        tab.run("extraSeconds = 0; button('Take back').click()")
        taken = ask(tab)
        assert taken < 5, f"{ask.__name__} is {taken:.1f} when the script came only once"


def check_slow_thinking(ask):
    """The limit is on the script alone, so the page doesn't take over a search that's under way."""
    with open_with(WorkerScript(delays=[1])) as tab:
        tab.run("extraSeconds = 4")
        taken = ask(tab)
        assert taken > 1 + 4, f"{ask.__name__} is {taken:.1f} when only the thinking is slow"
        assert tab.run("searches") == 1, "the worker wasn't asked just once"


check_held_back(seconds_to_reply, moves_after=8)
check_held_back(seconds_to_hint, moves_after=6)
for timing in [seconds_to_reply, seconds_to_hint]:
    check_held_back_later(timing)
    check_slow_thinking(timing)
