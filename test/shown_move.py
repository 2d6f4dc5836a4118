#!/usr/bin/env python3
"""Whatever came before, Enter or Space on the tray plays the move on show, and plays it once.

With none on show, it plays the one that has the focus. The steps are drawn from a fixed seed.
"""
import collections
import random

from chromium import ALT, CTRL, META, SHIFT, open_tab
from games import MIDGAME

ROUNDS = 200

PRELUDE = """
  const played = () => texts('.history li').map(it => it.split('.')[0])
  const isOnTray = () => document.activeElement.matches('.targets, .targets *')
  const shown = () => all('.prompt strong')[0]?.textContent.split('.')[0]
  const focused = () => all('.targets :focus:not([aria-disabled=true])')[0]?.ariaLabel
  const middles = selector => all(selector).map(it => it.getBoundingClientRect())
    .map(box => ({ x: box.x + box.width / 2, y: box.y + box.height / 2 }))
"""

draw = random.Random(1)


def settle(tab):
    tab.run("new Promise(done => setTimeout(done, 10))")


def point(tab, selector=".targets button"):
    place = draw.choice(tab.run(f"middles('{selector}')"))
    tab.call("Input.dispatchMouseEvent", type="mouseMoved", **place)


def point_away(tab):
    point(tab, "h1")


def focus(tab):
    tab.run(f"all('.targets button').at({draw.random()} * all('.targets button').length).focus()")


def focus_the_wood(tab):
    tab.run("all('.targets')[0].focus()")


def arrow(tab):
    tab.press(draw.choice(["ArrowLeft", "ArrowRight", "ArrowUp", "ArrowDown"]))


def hint(tab):
    tab.press("h")
    tab.wait_for("all('[aria-busy=true]').length == 0", "no hint came")


with open_tab() as tab:
    tab.open_game(MIDGAME, PRELUDE)
    tab.stop_painting()
    tab.resize(1280, 800)
    met = collections.Counter()
    for _ in range(ROUNDS):
        steps = [draw.choice([focus, focus, focus_the_wood])]
        kinds = [point, point_away, focus, arrow, hint]
        steps += draw.choices(kinds, weights=[8, 3, 1, 2, 1], k=draw.randrange(3))
        for step in steps:
            step(tab)
            settle(tab)

        before, shown, focused = tab.run("[played(), shown(), focused()]")
        assert tab.run("isOnTray()"), f"the focus left the tray after {steps}"

        # A chord is the browser's, which makes a click of it only on a button.
        is_on_button = tab.run("all('.targets :focus').length > 0")
        chords = [ALT, CTRL, META] if is_on_button else []
        key, held = draw.choice(["Enter", " "]), draw.choice([0, 0, 0, SHIFT, *chords])
        repeats = draw.choice([0, 3])
        for count in range(1 + repeats):
            tab.key_down(key, held, is_repeat=count > 0)
            settle(tab)
        tab.key_up(key, held)
        settle(tab)

        meant = [shown or focused] if shown or focused else []
        after = tab.run("played()")
        story = f"{key!r} with {held} held, {repeats} repeats, {shown} on show, {focused} focused"
        assert after == meant + before, f"{story} played {after[:len(after) - len(before)]}"
        met[shown is not None, focused is not None, shown == focused] += 1

        # The game goes on a little, so that there are pools too, and is then taken back.
        if len(after) > 9:
            for _ in range(4):
                tab.press("u")
                settle(tab)

    assert len(met) == 5, f"some kinds of press weren't tried: {met}"
