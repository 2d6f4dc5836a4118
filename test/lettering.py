#!/usr/bin/env python3
"""The built site hands its canvas the lettering that site/src/lettering.tests reads from a fake."""
from chromium import open_tab
from games import study

# A frame starts with the first dish's letter.
PRELUDE = """
  let frame = []
  const fillText = CanvasRenderingContext2D.prototype.fillText
  CanvasRenderingContext2D.prototype.fillText = function (text, ...place) {
    frame = text == 'A' ? [text] : [...frame, text]
    fillText.call(this, text, ...place)
  }
"""

with open_tab() as tab:
    tab.open_game(study("crossing", "C–E B"), PRELUDE)
    tab.wait_for("frame.length > 0", "nothing was written")
    written = tab.run("frame.join(' ')")
    assert written == "A 1/3 +1 B 1/5 Clear C 5/7 +3 D 2/4 even E 5/7 +3", written
