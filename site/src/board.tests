import test_tabs { BrowserTab, TestColor, css, wait }
import ./helpers { open_game, star }

with test_tabs

// The color at a point of the dish under this button, where the dish's radius is 100.
fn color_in(tab: BrowserTab, button: Str, x: F64, y: F64) -> TestColor {
  (canvas, dish) = (tab.bounding_box(css("canvas")), tab.bounding_box(button))
  left = dish.x - canvas.x + dish.width * (100.0 + x) / 200.0
  top = dish.y - canvas.y + dish.height * (100.0 + y) / 200.0
  tab.color_at(css("canvas"), left, top)
}

// Reads the rim clockwise, with a letter for each half measure: i for ink, w for water, - for none.
fn gauge(tab: BrowserTab, button: Str) -> Text {
  List
    .filled_by(10, half => {
      angle = 0.2 + (F64(half) + 0.5) * 0.588
      color = color_in(tab, button, 88.0 * angle.sin(), -88.0 * angle.cos())
      if color.b < 60 { "i" } else if color.r < 150 { "w" } else { "-" }
    })
    .join("")
}

fn liquid(tab: BrowserTab, button: Str) -> List<Int> {
  [(58.0, 0.0), (0.0, 58.0), (-58.0, 0.0)].map(((x, y)) => color_in(tab, button, x, y).r)
}

test "the rims show what each dish holds, and a mix evens them out" {
  set_time_limit(120s)
  tab = open_game(star())
  wait(400ms)
  expect gauge(tab, "Grind ink into B") == "--iiiiiiii"
  expect gauge(tab, "Grind ink into F") == "wwww----ii"
  tab.click("Open B–F")
  wait(3s)
  expect gauge(tab, "Add water to B") == "ww---iiiii"
  expect gauge(tab, "Add water to F") == "ww---iiiii"

  // The stream between them has the gray of 5/7 ink.
  expect color_in(tab, "Add water to B", 54.0, 94.0) == TestColor { r: 78, g: 81, b: 85, a: 255 }
}

test "a label has the color of the side that leads, and a seal that of its owner" {
  tab = open_game(star("G D L C"))
  wait(400ms)
  grounds = ["H", "G", "F", "D", "L"].map(it => color_in(tab, "Grind ink into {it}", -26.0, 4.0).r)
  expect grounds == [23, 185, 217, 23, 217]
  expect color_in(tab, "Grind ink into D", -41.0, 4.0) == TestColor { r: 194, g: 64, b: 42, a: 255 }
}

// Whether a line across the middle of a label, at this height, crosses strokes that stand out.
fn has_lettering(tab: BrowserTab, button: Str, y: F64) -> Bool {
  blues = List.filled_by(24, step => color_in(tab, button, F64(step) - 12.0, y).b).sorted()
  blues[23] - blues[0] > 80
}

test "both lines of a label or a seal stand out from its ground" {
  set_time_limit(120s)
  tab = open_game(star("G D"))
  wait(400ms)
  for dish in ["H", "G", "F", "D"] {
    for y in [-10.0, 16.0] { expect has_lettering(tab, "Grind ink into {dish}", y) }
    expect not has_lettering(tab, "Grind ink into {dish}", -25.0)
  }
}

test "clouds swirl in an open dish, and a sealed one settles to its own gray" {
  set_time_limit(120s)
  tab = open_game(star())
  tab.click("Grind ink into L")
  wait(4s)
  swirling = liquid(tab, "Add water to G")
  wait(2s)
  expect liquid(tab, "Add water to G") != swirling

  // This is two fifths of the way from water's red, 232, to ink's, 16.
  expect liquid(tab, "Add water to L") == [146, 146, 146]
}

test "the dishes that a move would reach are ringed, and the best mix is marked" {
  set_time_limit(120s)
  tab = open_game(star())
  for move in ["Grind ink into M", "Open F–G"] { tab.click(move) }
  tab.hover("Open F–J")
  wait(2s)
  ringed = ["B", "F", "G", "I", "J"].filter(
    it => color_in(tab, "Grind ink into {it}", 0.0, -104.0).r > 250
  )
  expect ringed == ["F", "G", "J"]

  // G is pale now, but its tag has Black's color.
  expect color_in(tab, "Grind ink into G", -15.0, 68.0).r == 23
  red = ["B–F", "F–J", "G–J", "G–K", "G–H"].filter(
    it => color_in(tab, "Open {it}", 38.0, 0.0).g == 64
  )
  expect red == ["B–F", "F–J", "G–J"]
}

test "with reduced motion, a move shows at once and nothing swirls" {
  set_time_limit(120s)
  tab = open_game(star())
  tab.set_reduced_motion(true)
  tab.click("Grind ink into G")
  wait(400ms)
  expect gauge(tab, "Add water to G") == "wwww--iiii"
  still = liquid(tab, "Add water to G")
  wait(2s)
  expect liquid(tab, "Add water to G") == still
}
