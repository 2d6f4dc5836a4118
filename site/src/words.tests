import ./helpers { move_on, played }
import ./tray { line }

fn told(tray: Tray, move: Str) -> Text {
  turn = Turn { tray, move: move_on(tray, move) }
  "{move_name(turn)}: {outcome(turn)}"
}

test "each thing that a pour can do" {
  tray = line([(2, 0), (1, 1), (1, 2), (2, 2), (1, 3)])
  expect told(tray, "A") == "Grind ink into A: Leaves A dark, at 3/3 ink."
  expect told(tray, "B") == "Grind ink into B: Tips B to Black, at 2/3 ink."
  expect told(tray, "C") == "Grind ink into C: Makes C even, at 2/4 ink."
  expect told(tray, "D") == "Grind ink into D: Seals D for Black, at 3/5 ink."
  expect told(tray, "E") == "Grind ink into E: Seals E for Clear, at 2/5 ink."
}

test "a mix, and the thirds that it leaves" {
  tray = played(line([(1, 2), (2, 2), (4, 0)], turn: :clear), "A–B")
  expect told(tray, "B–C") == "Open B–C: Tips A and B to Black, at 7/11 ink."
  expect contents(played(tray, "B–C"), 1)
    == "B holds 7/3 ink and 4/3 water. Its pool of A, B and C has room for 4 more."
}

test "a pool that's sealed at the reference" {
  tray = played(line([(3, 1), (1, 3), (0, 5)], turn: :clear), "A–B A")
  expect told(tray, "B") == "Add water to B: Seals A and B for neither side, at 5/10 ink."
  expect contents(played(tray, "B"), 0) == "A is sealed for neither side, at 5/10 ink."
  expect verdict(played(tray, "B")) == "Clear wins, 1 to 0"
}

expect letters([0, 1, 2, 18]) == "A, B, C and S" and letters([0, 1, 2, 3, 4]) == "5 dishes"
expect lead(Pool { ink: 1, water: 3 }) == "+2" and lead(Pool { ink: 2, water: 2 }) == "even"
