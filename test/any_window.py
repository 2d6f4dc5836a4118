#!/usr/bin/env python3
"""In any window from 320 pixels wide, the tray is large enough, and each move can be pressed."""
import itertools

from chromium import open_tab
from games import as_first_leg, dealt

# These lie on both sides of each size at which the layout changes.
WIDTHS = [320, 360, 393, 487, 488, 568, 844, 896, 897, 1024, 1025]
HEIGHTS = [60, 140, 180, 247, 248, 320, 330, 360, 480, 481, 740]

# The Pond is the most crowded tray. A long list of moves lets the page scroll far past it.
POND = dealt("pond", 1)
POURS = "B C C C E E F F F G G J K K L L M M O N N O P Q Q R R S"
LONG_MATCH = as_first_leg(dealt("pond", 1, POURS))

PRELUDE = """
  function faults() {
    const found = [], page = document.documentElement
    const tray = document.querySelector('canvas').getBoundingClientRect().width
    if (tray < 240) found.push(`the tray is ${tray} across`)
    if (page.scrollWidth > page.clientWidth) found.push('the page scrolls sideways')
    for (const target of all('.targets button')) {
      scrollTo(0, page.scrollHeight)
      target.scrollIntoView({ block: 'center' })
      const { x, y, width, height } = target.getBoundingClientRect()
      const hit = document.elementFromPoint(x + width / 2, y + height / 2)
      if (hit != target) found.push(`${target.ariaLabel} means ${hit?.ariaLabel}`)
      const seen = Math.min(y + height, innerHeight) - Math.max(y, 0)
      if (seen < Math.min(height, innerHeight) - 0.01) found.push(`${target.ariaLabel} is cut off`)
    }
    return found
  }
"""

failures = []
for game in [POND, LONG_MATCH]:
    with open_tab() as tab:
        tab.open_game(game, PRELUDE)
        tab.stop_painting()
        for width, height in itertools.product(WIDTHS, HEIGHTS):
            tab.resize(width, height)
            if found := tab.run("faults()"):
                failures.append(f"at {width} by {height}: {found[:2]}")

assert not failures, f"{len(failures)} windows fail, such as {failures[:3]}"
