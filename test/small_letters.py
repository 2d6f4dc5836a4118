#!/usr/bin/env python3
"""On a small phone, the dishes' letters are large enough to read."""
from chromium import open_tab

SCREENS = [(360, 740), (844, 390), (667, 375)]

# Keeps the text of the latest frame, with its size in CSS pixels. A frame starts with the letter A.
PRELUDE = """
  let frame = []
  const pens = CanvasRenderingContext2D.prototype, { fillText } = pens

  pens.fillText = function (text, x, y) {
    if (text == 'A') frame = []
    const { a, b } = this.getTransform(), scale = this.canvas.clientWidth / this.canvas.width
    const size = this.font.match(/([\\d.]+)px/)[1] * Math.hypot(a, b) * scale
    frame.push({ text, size })
    fillText.call(this, text, x, y)
  }
"""


def paint(tab, width, height):
    screen = {"width": width, "height": height, "deviceScaleFactor": 2, "mobile": True}
    tab.call("Emulation.setDeviceMetricsOverride", **screen)
    tab.wait_for(f"innerWidth == {width}", "the window wasn't resized")
    tab.wait_for_frame()
    return tab.run("frame")


with open_tab() as tab:
    tab.open_game({"opening": {"dealt": ["pond", 1]}, "moves": []}, PRELUDE)
    for screen in SCREENS:
        letters = [it for it in paint(tab, *screen) if it["text"].isupper()]
        assert len(letters) == 19, letters
        for letter in letters:
            assert letter["size"] >= 9, f"at {screen}: {letter}"
