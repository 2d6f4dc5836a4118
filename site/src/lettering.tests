// Reads back what's written on the canvas. board.tests checks that it shows, and on the right dish.
import random
import test_tabs { wait }
import ./game { Game }
import ./helpers { against, between_friends, open_game, open_save, receive, star }
import ./paint/brush { Lettering, Pen }
import ./saves { whole_game }
import ./study { Study }

with test_tabs
with Lettering = Reader {}

// Keeps the latest frame, which starts with the first dish's letter.
data Reader { frame: List<Text> = [] }

Reader is Lettering {
  fn put(edit self, _pen: Pen, text: Str, _x: F64, _y: F64) {
    if text == "A" { @frame.clear() }
    @frame.push(text)
  }
}

// Each dish's letter and its two lines, then any red numbers, and then any tags.
fn lettering() -> Text {
  wait(200ms)
  Lettering.frame.join(" ")
}

// A 1,2   B 1,3
//     C 1,2
// D 2,2   E 4,0
fn crossing(moves: Str = "") -> Game { between_friends(:study(:crossing), moves) }

test "each dish is labeled with its letter, its exact shade and its lead" {
  _ = open_game(star())
  expect lettering()
    == "A 0/4 +4 B 4/4 +4 C 0/2 +2 D 3/4 +2 E 0/3 +3 F 1/3 +1 G 1/3 +1 "
      + "H 2/3 +1 I 1/3 +1 J 3/3 +3 K 2/2 +2 L 1/4 +2 M 2/3 +1"
}

test "each seal gives the exact shade, and names Black, Clear or neither" {
  set_time_limit(120s)
  _ = open_save(whole_game)
  expect lettering()
    == "A 6/15 Clear B 6/15 Clear C 6/10 Black D 10/15 Black E 6/15 Clear "
      + "F 5/10 Neither G 6/10 Black H 3/5 Black I 10/15 Black J 3/5 Black K 5/10 Neither "
      + "L 2/5 Clear M 10/15 Black N 3/5 Black O 4/10 Clear P 5/10 Neither Q 1/5 Clear "
      + "R 4/10 Clear S 5/10 Neither"
}

test "a label is exact from the first frame, while the liquid is still flowing" {
  tab = open_game(crossing())
  tab.click("Open C–E")
  expect lettering() == "A 1/3 +1 B 1/4 +2 C 5/7 +3 D 2/4 even E 5/7 +3"
}

test "a label gives way to a seal, and comes back if the move is taken back" {
  set_time_limit(120s)
  tab = open_game(crossing())
  tab.click("Grind ink into D")
  wait(2s)
  expect lettering() == "A 1/3 +1 B 1/4 +2 C 1/3 +1 D 3/5 Black E 4/4 +4"
  tab.click("Take back")
  expect lettering() == "A 1/3 +1 B 1/4 +2 C 1/3 +1 D 2/4 even E 4/4 +4"
}

test "each dish that a move would reach is tagged with the shade that it would have" {
  set_time_limit(120s)
  tab = open_game(crossing())
  labels = lettering()
  tab.hover("Open C–E")
  expect lettering() == "{labels} → 5/7 → 5/7"
  tab.hover("Grind ink into B")
  expect lettering() == "{labels} seals 2/5"
}

test "the red number is how many dishes the mix would tip" {
  set_time_limit(120s)
  tab = open_game(crossing())
  for move in ["Open A–C", "Open C–D"] { tab.click(move) }

  // Either of E's gates would tip A, C and D.
  expect lettering() == "A 4/10 +2 B 1/4 +2 C 4/10 +2 D 4/10 +2 E 4/4 +4 3 3"

  for control in ["Take back", "Add water to B"] { tab.click(control) }
  wait(2s)
  expect lettering() == "A 2/6 +2 B 1/5 Clear C 2/6 +2 D 2/4 even E 4/4 +4 2"
}

test "no red number is shown for the rival's mixes" {
  _ = open_game(against(crossing("A–C C–D"), :novice, playing: :black))
  expect lettering() == "A 4/10 +2 B 1/4 +2 C 4/10 +2 D 4/10 +2 E 4/4 +4"
}

test "the canvas goes on after a damaged save arrives" {
  tab = open_game(crossing())
  damaged = crossing("Z")
  receive(tab, damaged)
  wait(200ms)
  tab.click("Open C–E")
  expect lettering() == "A 1/3 +1 B 1/4 +2 C 5/7 +3 D 2/4 even E 5/7 +3"
}

// A browser is slow, so this draws one save for each small tray, and sends it a move at a time.
test "any save that arrives is painted as it would be after a reload" {
  set_time_limit(5m)
  study = Study.all[each(0..6)]
  var chance = random.new(Int(study))
  var game = between_friends(:study(study))
  tab = open_game(crossing())
  for _ in 0..5 {
    place = chance.below(9) - 1
    game.moves.push(if chance.chance(0.7) { :pour(place) } else { :open(2 * place) })
    receive(tab, game)
    wait(200ms)
  }

  wait(1400ms)
  painted = lettering()
  tab.reload()
  expect lettering() == painted
}
