// Where the arrow keys can go, on an untouched tray and once some gates have gone.
import random
import test_tabs
import ./helpers {
  between_friends, blossom, history, move_on, moves_on, open_game, openings, pond, receive,
}
import ./layout { Layout, Point }
import ./tray { Move, Tray }

table Arrow | x: F64 | y: F64 {
  left      | -1.0   | 0.0
  right     | 1.0    | 0.0
  up        | 0.0    | -1.0
  down      | 0.0    | 1.0
}

// Every dish, and each gate that can be opened.
fn targets_of(tray: Tray) -> List<Move> {
  gates = List.filled_by(tray.channels.size, it => Move.open(it)).filter(it => tray.allows(it))
  tray.dishes().map(it => Move.pour(it)) + gates
}

// Where each arrow leads from each target.
type Links = Map<Move, List<(Arrow, Move)>>

fn links_among(layout: Layout, targets: [Move]) -> Links {
  Map.of(
    targets,
    from => (
      from,
      Arrow.all.filter_map(arrow => {
        layout.step(layout.place(from), Point { x: arrow.x, y: arrow.y }, targets)
          .map(to => (arrow, to))
      }),
    ),
  )
}

// A run of arrows to each target that can be reached from `start`.
fn routes(links: Links, start: Move) -> Map<Move, List<Arrow>> {
  var found = Map<Move, List<Arrow>>(), waiting: List<(Move, List<Arrow>)> = [(start, [])]
  while waiting.pop() is some((move, route)) {
    if found.has(move) { continue }
    found[move] = route
    for (arrow, next) in links.get(move) else panic("an arrow led to a gate that has gone") {
      waiting.insert(0, (next, route + [arrow]))
    }
  }

  found
}

test "on a Pond with few gates left, the arrows get from A to A–E, B–E and B–F" with test_tabs {
  set_time_limit(120s)
  game = pond("F–G O A–D A I–M J P–S K–P K L C–F M M I")
  from_a = routes(links_among(game.layout(), targets_of(game.tray())), move_on(game.tray(), "A"))
  tab = open_game(game)
  for gate in ["A–E", "B–F", "B–E"] {
    route = from_a.get(move_on(game.tray(), gate))
    expect route is not none
    tab.focus("Grind ink into A")
    for arrow in route else [] { tab.press(arrow.name) }
    expect tab.is_focused("Open {gate}")
  }

  tab.press("enter")
  expect history(tab)[0] == "Open B–E. Leaves B and E pale, at 1/7 ink."
}

test "along study 4's winning line, the arrows get from each dish to the other four" {
  game = between_friends(:study(:crossing), "C–E D B A A–C A")
  expect game.turns().size == 6
  dishes = moves_on(game.tray(), "A B C D E")
  reached = routes(links_among(game.layout(), targets_of(game.tray())), dishes[each(0..5)])
  for dish in dishes { expect reached.has(dish) }
}

fn expect_full_reach(layout: Layout, targets: [Move]) {
  links = links_among(layout, targets)
  for from, steps in links {
    expect routes(links, from).size == targets.size
    for (arrow, to) in steps {
      (start, end) = (layout.place(from), layout.place(to))
      expect (end.x - start.x) * arrow.x + (end.y - start.y) * arrow.y > 1.0
    }
  }
}

test "the arrows reach every dish and gate of an untouched tray" {
  game = between_friends(openings[each(0..openings.size)])
  (layout, targets) = (game.layout(), targets_of(game.tray()))
  expect targets.size == layout.centers.size + layout.channels.size
  expect_full_reach(layout, targets)
}

test "whichever gates are left, the arrows get from each target to every other, and never go back" (
  seed: u32,
) {
  set_time_limit(120s)
  var rng = random.new(seed)
  share_left = rng.float()
  for opening in openings {
    game = between_friends(opening)
    targets = targets_of(game.tray()).filter(it => it is :pour(_) or rng.float() < share_left)
    expect_full_reach(game.layout(), targets)
  }
}

test "the arrows reach every move at each turn of a game" {
  set_time_limit(120s)
  game = between_friends(openings[each(0..openings.size)])
  var tray = game.tray(), rng = random.new(each(0..3))
  while not tray.is_finished() {
    moves = tray.moves()
    tray = tray.after(moves[rng.below(moves.size)])
    expect_full_reach(game.layout(), targets_of(tray))
  }
}

test "an arrow goes on from where the focus is now, when another tab has changed the tray"
    with test_tabs {
  set_time_limit(120s)
  tab = open_game(blossom(1))
  tab.focus("Grind ink into C")

  // C was at the left of the Blossom, and is at the right of the Pond.
  receive(tab, pond())
  tab.press("left")
  expect tab.is_focused("Open B–C")
}

test "down and up zigzag through the gates, and keep to a straight line" {
  game = pond()
  (layout, targets) = (game.layout(), targets_of(game.tray()))
  column = moves_on(game.tray(), "B B–E E–F E–J J J–N N–O N–R R")
  for at in 1..column.size {
    (upper, lower) = (column[at - 1], column[at])
    expect layout.step(layout.place(upper), Point { x: 0.0, y: 1.0 }, targets) == lower
    expect layout.step(layout.place(lower), Point { x: 0.0, y: -1.0 }, targets) == upper
  }
}
