#!/usr/bin/env python3
"""The picture comes back after the browser wipes its canvases, as it does when the GPU restarts."""
from chromium import open_tab
from games import dealt

GAME = dealt("star", 1, "B–F D")

PRELUDE = """
  const pens = [], getContext = HTMLCanvasElement.prototype.getContext
  HTMLCanvasElement.prototype.getContext = function (...options) {
    pens.push(getContext.apply(this, options))
    return pens.at(-1)
  }

  function wipe(pen) {
    pen.canvas.dispatchEvent(new Event('contextlost'))
    pen.reset()
    pen.canvas.dispatchEvent(new Event('contextrestored'))
  }

  const board = () => document.querySelector('canvas')
"""

with open_tab() as tab:
    tab.open_game(GAME, PRELUDE)
    tab.wait_for("board().width == board().height", "the tray wasn't painted")
    tab.run("const picture = board().toDataURL()")
    canvases = tab.run("pens.length")

    tab.run("[...pens].forEach(wipe)")
    tab.wait_for("board().toDataURL() == picture", "the picture is wrong after all were wiped")

    # This finds each canvas that the page makes, whether or not it's shown.
    for back in range(1, canvases + 1):
        tab.run(f"wipe(pens.at(-{back}))")
        tab.wait_for_frame()
        tab.wait_for("board().toDataURL() == picture", f"canvas -{back} wasn't painted again")
