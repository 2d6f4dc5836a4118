#!/usr/bin/env python3
"""On every tray and screen, the dishes' letters are large enough to read, and cover no figures."""
import json
import string

from chromium import open_tab
from games import dealt, study

SCREENS = [(360, 740), (844, 390), (667, 375), (320, 568), (1280, 600), (320, 180)]
DISHES = {"blossom": 7, "star": 13, "pond": 19}
STUDIES = {"measure": 3, "spare": 3, "gift": 4, "crossing": 5, "shoulder": 5, "grays": 7}
TRAYS = [(dealt(shape, 1), dishes) for shape, dishes in DISHES.items()]
TRAYS += [(study(name), dishes) for name, dishes in STUDIES.items()]

# Keeps the text and the tablets of the latest frame, with their sizes and bounds in CSS pixels. A
# frame starts with the letter A, so the channels that lie under the dishes are left out.
PRELUDE = """
  let frame = [], painting = []
  const pens = CanvasRenderingContext2D.prototype, { clearRect, fillText, roundRect } = pens

  function keep(pen, text, size, xs, ys) {
    const scale = pen.canvas.clientWidth / pen.canvas.width
    const place = new DOMMatrix().scale(scale).multiply(pen.getTransform())
    const corners = xs.flatMap(x => ys.map(y => place.transformPoint({ x, y })))
    const span = axis => [Math.min, Math.max].map(end => end(...corners.map(it => it[axis])))
    painting.push({ text, size: size * Math.hypot(place.a, place.b), x: span('x'), y: span('y') })
  }

  pens.clearRect = function (...bounds) {
    frame = painting
    painting = []
    clearRect.apply(this, bounds)
  }

  pens.fillText = function (text, x, y) {
    if (text == 'A') painting = []
    const ink = this.measureText(text)
    const xs = [x - ink.actualBoundingBoxLeft, x + ink.actualBoundingBoxRight]
    const ys = [y - ink.actualBoundingBoxAscent, y + ink.actualBoundingBoxDescent]
    keep(this, text, this.font.match(/([\\d.]+)px/)[1], xs, ys)
    fillText.call(this, text, x, y)
  }

  pens.roundRect = function (x, y, width, height, corner) {
    keep(this, '', 0, [x, x + width], [y, y + height])
    roundRect.call(this, x, y, width, height, corner)
  }
"""


def paint(tab, game):
    """The game arrives as it would from another tab."""
    tab.run(f"""
      localStorage.game = {json.dumps(json.dumps(game))}
      dispatchEvent(new StorageEvent('storage', {{
        key: 'game', newValue: localStorage.game, storageArea: localStorage,
      }}))
    """)
    for _ in range(2):
        tab.wait_for_frame()
    return tab.run("frame")


def overlaps(one, other):
    return all(one[axis][0] < other[axis][1] and other[axis][0] < one[axis][1] for axis in "xy")


def check(frame, dishes, screen):
    letters = [it for it in frame if it["text"].isupper()]
    assert [it["text"] for it in letters] == list(string.ascii_uppercase[:dishes]), letters
    for letter in letters:
        assert letter["size"] >= 9, f"at {screen}: {letter}"
        covered = [it for it in frame if it is not letter and overlaps(it, letter)]
        assert not covered, f"at {screen}: {letter} covers {covered}"


def sealing_pours(tab, dishes):
    """The pours that fill a fresh tray, by the room that its buttons say each dish has."""
    notes = tab.run("all('[id^=dish-]').map(it => it.ariaDescription)")
    return [{"pour": dish} for dish in range(dishes) for _ in range(int(notes[dish].split()[-2]))]


with open_tab() as tab:
    tab.open_game(TRAYS[0][0], PRELUDE)
    for screen in SCREENS:
        tab.resize(*screen, is_phone=True)
        for game, dishes in TRAYS:
            check(paint(tab, game), dishes, screen)
            sealed = paint(tab, {**game, "moves": sealing_pours(tab, dishes)})
            assert sum(it["text"] in ["Black", "Clear"] for it in sealed) == dishes
            check(sealed, dishes, screen)
