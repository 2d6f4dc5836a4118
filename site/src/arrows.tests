// Where the arrow keys can go, once some gates have gone.
import test_tabs
import ./game { Game, Opening }
import ./helpers { history, open_game, written }
import ./layout { Layout, Point }
import ./tray { Move, Tray }

table Arrow | x: F64 | y: F64 {
  left      | -1.0   | 0.0
  right     | 1.0    | 0.0
  up        | 0.0    | -1.0
  down      | 0.0    | 1.0
}

fn played(opening: Opening, moves: Str) -> Game {
  start = Game { opening, rival: none }
  Game { ..start, moves: written(moves, start.layout()) }
}

// Every dish, and each gate that can be opened.
fn on_show(tray: Tray) -> List<Move> {
  gates = List.filled_by(tray.channels.size, it => Move.open(it)).filter(it => tray.allows(it))
  tray.dishes().map(it => Move.pour(it)) + gates
}

// A run of arrows to each of the targets that can be reached from `start`.
fn routes(layout: Layout, targets: [Move], start: Move) -> Map<Move, List<Arrow>> {
  var found = Map<Move, List<Arrow>>(), waiting: List<(Move, List<Arrow>)> = [(start, [])]
  while waiting.pop() is some((move, route)) {
    if found.has(move) { continue }
    found[move] = route
    for arrow in Arrow.all {
      next =
        layout.step(layout.place(move), Point { x: arrow.x, y: arrow.y }, targets) else continue
      waiting.insert(0, (next, route + [arrow]))
    }
  }

  found
}

test "on a Pond with few gates left, the arrows get from A to A–E, B–E and B–F" with test_tabs {
  set_time_limit(120s)
  game = played(:dealt(:pond, 1), "F–G O A–D A I–M J P–S K–P K L C–F M M I")
  from_a = routes(game.layout(), on_show(game.tray()), :pour(0))
  tab = open_game(game)
  for gate in ["A–E", "B–F", "B–E"] {
    route = from_a.get(written(gate, game.layout())[0])
    expect route is not none
    tab.focus("Grind ink into A")
    for arrow in route else [] { tab.press(arrow.name) }
    expect tab.is_focused("Open {gate}")
  }

  tab.press("enter")
  expect history(tab)[0] == "Open B–E. Leaves B and E pale, at 1/7 ink."
}

test "along study 4's winning line, the arrows get from each dish to the other four" {
  game = played(:study(:crossing), "C–E D B A A–C A")
  expect game.turns().size == 6
  reached = routes(game.layout(), on_show(game.tray()), :pour(each(0..5)))
  for dish in 0..5 { expect reached.has(:pour(dish)) }
}
