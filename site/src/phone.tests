// What fits on a phone, and how large it is there. A tab can be tapped without a touch screen, and
// has none unless a test asks. With one, the buttons below the prompt are taller.
import test_tabs { BoundingBox, css, wait }
import ./game { Game, Leg }
import ./helpers {
  against, between_friends, finished_pond, first_leg, fits, game_x, game_y, history, in_study,
  midgame, open_game, openings, pond, prompt, receive, saved_text, second_leg, standing, star,
}
import ./layout { Point }
import ./new_game { match_warning }
import ./words

with test_tabs

test "sideways, a first tap shows the Pond, both scores and what the tap would do" {
  set_time_limit(120s)
  size = each((844, 390), (667, 375))
  tab = open_game(pond())
  tab.resize(size.0, size.1)
  tab.tap("Grind ink into A")
  expect fits(tab, css("canvas"), size)
  expect fits(tab, css(".score"), size) and tab.count(css(".score")) == 2
  for line in ["Grind ink into A. Leaves A dark, at 3/4 ink.", "Tap it again to play."] {
    expect fits(tab, css(".prompt p", text: line), size)
  }
}

const sideways = [(568, 320), (667, 375), (740, 360), (844, 390), (932, 430)]

test "sideways, the tray, the scores and the whole of any prompt show together" {
  set_time_limit(5m)
  scenes: List<(Game, List<Text>)> = [
    (pond(), []),
    (pond(), ["Open A–B"]),
    // These are the longest words, on a pool of four dishes.
    (star("F–I G–J F–J"), ["Add water to G"]),
    (against(pond(), :student, playing: :black), []),
    (between_friends(:study(:shoulder)), []),
    (in_study(:measure, "A C B B"), []),
    // The Master has won, and some dishes count for neither.
    (against(finished_pond(), :master, playing: :black), []),
  ]

  (game, taps) = scenes[each(0..scenes.size)]
  tab = open_game(game)
  for target in taps { tab.tap(target) }
  for size in sideways {
    tab.resize(size.0, size.1)
    expect fits(tab, css("canvas, .score, .score *, .prompt, .prompt *"), size)
    expect not tab.overflows_horizontally(css("html"))
    tray = tab.bounding_box(css("canvas"))
    expect tray.height > 0.9 * F64(size.1) and not tray.overlaps(tab.bounding_box(css(".panel")))
  }
}

test "sideways, the tray stays in sight while the page scrolls to the buttons and the moves" {
  set_time_limit(120s)
  tab = open_game(finished_pond())
  tab.resize(667, 375)
  tab.hover(css(".history li:last-child"))
  tray = tab.bounding_box(css("canvas"))
  expect tab.bounding_box(css("main")).y < 0.0 and 0.0 <= tray.y <= 375.0 - tray.height
}

test "turning the phone changes neither the game nor a first tap" {
  set_time_limit(120s)
  tab = open_game(pond())
  tab.resize(375, 667)
  tab.tap("Grind ink into A")
  (save, shown) = (saved_text(tab), prompt(tab))
  tab.resize(667, 375)
  wait(200ms)
  expect saved_text(tab) == save and prompt(tab) == shown
  tab.tap("Grind ink into A")
  expect history(tab) == ["Grind ink into A. Leaves A dark, at 3/4 ink."]
}

test "on a small phone, each of the Pond's gates is at least 24 pixels across" {
  set_time_limit(120s)
  tab = open_game(pond())
  for (width, height) in [(360, 740), (844, 390), (667, 375)] {
    tab.resize(width, height)
    gates = tab.bounding_boxes(css("[id^='gate-']"))
    expect gates.size == 42 and gates.all(gate => min(gate.width, gate.height) >= 24.0)
  }
}

fn center(box: BoundingBox) -> Point {
  Point { x: box.x + box.width / 2.0, y: box.y + box.height / 2.0 }
}

test "on every tray and phone, each gate and the middle of each dish has 24 pixels to itself" {
  set_time_limit(5m)
  size = each((320, 568), (360, 740), (844, 390), (667, 375))
  tab = open_game(pond())
  tab.resize(size.0, size.1)
  for opening in openings {
    game = between_friends(opening)
    receive(tab, game)
    gates = tab.bounding_boxes(css("[id^='gate-']"))
    targets = gates + tab.bounding_boxes(css("[id^='dish-']"))
    expect targets.size == game.layout().channels.size + game.layout().centers.size
    expect targets.all(it => min(it.width, it.height) >= 24.0)
    for at, gate in gates {
      for other in targets[..at] + targets[at + 1..] {
        expect center(gate).distance_to(center(other)) >= gate.width / 2.0 + 12.0
      }
    }
  }
}

test "on a small phone, a tap in the middle of a dish means that dish" {
  set_time_limit(5m)
  tab = open_game(pond())
  tab.resize(360, 740)
  for dish in 0..19 {
    move = "Grind ink into {words.letter(dish)}"
    tab.tap(move)
    expect tab.texts(css(".prompt strong")) == ["{move}."] and history(tab).is_empty()
  }
}

test "in a split screen, two taps in the middle of J pour into J" {
  set_time_limit(120s)
  (width, height) = each((360, 330), (393, 360), (844, 140))
  tab = open_game(pond())
  tab.resize(width, height)
  move = "Grind ink into J. Seals J for Black, at 4/5 ink."
  tab.tap("Grind ink into J")
  expect prompt(tab)[0] == move and history(tab).is_empty()
  tab.tap("Grind ink into J")
  expect history(tab) == [move] and tab.bounding_box(css("canvas")).width >= 240.0
}

fn is_left_of(one: BoundingBox, other: BoundingBox) -> Bool {
  one.x + one.width <= other.x and other.y < center(one).y < other.y + other.height
}

test "a split screen has the prompt below the tray, but New game is laid out as it is sideways" {
  set_time_limit(120s)
  (width, is_split) = each((480, true), (568, false))
  tab = open_game(midgame())
  tab.resize(width, 320)
  (tray, words) = (tab.bounding_box(css("canvas")), tab.bounding_box(css(".prompt")))
  expect tray.width == 312.0
  expect if is_split { tray.y + tray.height <= words.y } else { is_left_of(tray, words) }
  tab.click("New game")
  expect is_left_of(tab.bounding_box(css("legend", text: "Play")), tab.bounding_box("One game"))
}

test "on any phone, Begin and its warning are in sight, however New game is scrolled" {
  set_time_limit(5m)
  size = each((667, 375), (568, 320), (844, 390), (320, 568))
  tab = open_game(first_leg(game_x))
  tab.resize(size.0, size.1)
  tab.click("New game")
  for choice in ["Blossom", "A friend", "One game"] {
    tab.focus(choice)
    (dialog, tile) = (tab.bounding_box(css("dialog")), tab.bounding_box(choice))
    (words, begin) = (tab.bounding_box(css("p", text: match_warning)), tab.bounding_box("Begin"))
    expect 0.0 <= dialog.y <= tile.y <= words.y - tile.height
    expect words.y + words.height <= begin.y
    expect begin.y + begin.height <= dialog.y + dialog.height <= F64(size.1)
  }
}

test "sideways, a first tap in a match shows its totals too" {
  set_time_limit(120s)
  size = each((844, 390), (667, 375))
  tab = open_game(against(Game { ..pond(), leg: Leg.first }, :master))
  tab.resize(size.0, size.1)
  tab.tap("Grind ink into A")
  expect standing(tab) == ["Game 1 of 2 · You 0, Master 0"]
    and tab.is_visible("Tap it again to play.")
  expect fits(tab, css("canvas, .score, .standing p, .prompt, .prompt *"), size)
}

// On the Blossom's seed 42, Clear wins every dish.
const sweep = "E–G D–F D E B–E B B B B A–D A–C A B A A A A–B A A"

test "sideways, a match's totals show with the tray, the scores and the whole of any prompt" {
  set_time_limit(5m)
  scenes: List<(Game, List<Text>, Int)> = [
    (first_leg(""), [], 1),
    (against(first_leg(game_x), :student), [], 1),
    // A player can't be caught, beside the advice and then beside the longest words.
    (second_leg(game_y, "A F B B D D"), [], 2),
    (second_leg(sweep, "C A–B B–E D–E B B B B B B", seed: 42), ["Grind ink into B"], 2),
    (against(second_leg(game_y, game_x), :student, playing: :black), [], 1),
    (Game { ..finished_pond(), rival: none, leg: Leg.second(finished_pond().moves) }, [], 1),
  ]

  (game, taps, lines) = scenes[each(0..scenes.size)]
  tab = open_game(game)
  for target in taps { tab.tap(target) }
  expect standing(tab).size == lines
  for size in sideways {
    tab.resize(size.0, size.1)
    expect fits(tab, css("canvas, .standing p, .score, .score *, .prompt, .prompt *"), size)
    expect not tab.overflows_horizontally(css("html"))
  }
}

// desktop.tests asks the same of its window.
pub fn expect_steady_totals(size: (Int, Int)) {
  tab = open_game(second_leg(game_y, "A F B B D D"))
  tab.resize(size.0, size.1)
  expect standing(tab).size == 2 and fits(tab, css("canvas, .standing p"), size)
  before = tab.bounding_box("Take back").y
  tab.press("u")
  expect standing(tab).size == 1 and (tab.bounding_box("Take back").y - before).abs() < 1.0
}

test "upright, a match's totals show without scrolling, and the buttons stay put" {
  set_time_limit(120s)
  expect_steady_totals(each((320, 568), (360, 640)))
}

test "on a phone, Swap sides drops a first tap, and the six buttons fit in two rows" {
  set_time_limit(120s)
  tab = open_game(against(pond(), :master))
  tab.resize(667, 375)
  tab.tap("Grind ink into A")
  expect tab.is_visible("Tap it again to play.")
  expect fits(tab, css("canvas, .score, .score *, .prompt, .prompt *"), (667, 375))
  tab.tap("Swap sides")
  expect prompt(tab) == ["It's weighing every pour and every mix."]
  for (width, height) in [(667, 375), (360, 740)] {
    tab.resize(width, height)
    buttons = tab.bounding_boxes(css(".controls button"))

    // "Hint" is one word, so a name on two lines would make its button taller than that one.
    line = buttons[0].height
    expect buttons.size == 6 and line < 45.0 and buttons.all(it => it.height == line)
    expect tab.bounding_box(css(".controls")).height < 3.0 * line
    for at in 1..=6 {
      expect not tab.overflows_horizontally(css(".controls button:nth-child({at})"))
    }

    expect not tab.overflows_horizontally(css("html"))
  }
}

test "at 667 by 375 with no touch screen, every button shows without scrolling" {
  set_time_limit(120s)
  tab = open_game(pond())
  tab.resize(667, 375)
  expect fits(tab, css(".controls button"), (667, 375))
}

test "at 667 by 375 with a touch screen, the buttons are taller, and the second row needs a scroll" {
  set_time_limit(120s)
  tab = open_game(pond(), has_touch_screen: true)
  tab.resize(667, 375)
  expect tab.bounding_boxes(css(".controls button")).map(it => it.height) == List.filled(6, 44.0)
  expect fits(tab, css("canvas, .score, .prompt, .controls button:nth-child(-n + 3)"), (667, 375))
  expect not fits(tab, css(".controls button"), (667, 375))
  tab.tap("How to play")
  expect tab.is_visible("Reading a dish")
}
