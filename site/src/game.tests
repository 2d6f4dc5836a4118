import ./helpers {
  against, between_friends, blossom, first_leg, game_x, game_y, in_study, move_on, second_leg, star,
}

test "nobody moves twice in a row" {
  var game = star()
  for move in star("A B").moves { game.play(:black, move) }
  expect game == star("A")
}

test "taking back returns to a person's last turn" {
  (before, moves_left) = each(
    (star("A B"), 1),
    (against(star("A B"), :novice), 0),
    (against(star("A B"), :novice, playing: :black), 1),
  )

  var game = copy before
  game.take_back()
  expect game.moves.size == moves_left
}

test "the rival's opening move can't be taken back" {
  expect not against(star("A"), :novice, playing: :black).can_take_back()
}

test "a game goes on from just before a move that the rules refuse" {
  no_such_gate = Move.open(99)
  var game = Game { ..star(), moves: star("A").moves + [no_such_gate] + star("B").moves }
  game.play(:clear, move_on(game.tray(), "C"))
  expect game == star("A C")
}

type Step = pour(u8) | open(u8) | take_back | reload

test "a game follows a plain stack of trays, through saves and take backs" (
  shape: Shape,
  seed: u32,
  steps: List<Step>,
) {
  var game = between_friends(:dealt(shape, seed))
  var tray = deal(shape, seed), earlier = List<Tray>()
  for step in steps {
    match step {
      :pour(at) | :open(at) => {
        move = if step is :pour(_) { Move.pour(at % 20) } else { Move.open(at % 43) }
        game.play(tray.turn, move)
        if tray.allows(move) { earlier.push(tray) }
        tray = tray.after(move)
      }
      :take_back => {
        game.take_back()
        if earlier.pop() is some(last) { tray = last }
      }
      :reload => game = json.decode<Game>(json.encode(game))
    }

    expect game.tray() == tray and game.turns().map(turn => turn.tray) == earlier
  }
}

test "a swap changes the rival's side alone, and take back then goes by the new sides" {
  before = against(star("A B"), :novice)
  var game = copy before
  game.swap_sides()
  expect game == against(before, :novice, playing: :black)
  game.take_back()
  expect game == against(star("A"), :novice, playing: :black)
}

test "a swap is refused out of turn, after the end, between friends, in a study and in game 2" {
  before = each(
    against(star(), :novice, playing: :black),
    against(blossom(0, game_x), :master),
    against(blossom(0, game_y), :master, playing: :black),
    against(first_leg(game_y), :master, playing: :black),
    star(),
    in_study(:measure),
    against(second_leg(game_y, ""), :master),
    against(second_leg(game_y, "A F B B D D"), :master),
  )

  var game = copy before
  game.swap_sides()
  expect not before.can_swap_sides() and game == before
}

test "the return game has the same deal and opponent, with the sides changed" (
  side: Side,
  skill: Skill,
) {
  first = against(first_leg(game_x), skill, playing: side)
  var game = copy first
  game.begin_return_game()
  expect game.tray() == deal(:blossom, 0) and game.tray().turn == :black
  expect game.rival == Rival { side: side.other(), skill } and game.first_game() == first
  game.take_back()
  expect game.is_return_game() and not game.can_take_back()
}

test "only a finished game 1 has a return game" {
  before = each(
    first_leg(""),
    first_leg("C–D C C C C F A G G B B E E"),
    second_leg(game_x, game_y),
    blossom(0, game_x),
  )

  var game = copy before
  game.begin_return_game()
  expect game == before
}

test "a match is under way from a person's first move until game 2 ends" {
  expect not first_leg("").is_under_way()
  expect not against(first_leg("A"), :novice, playing: :black).is_under_way()
  expect first_leg("A").is_under_way() and first_leg(game_x).is_under_way()
  expect second_leg(game_x, "").is_under_way()
  expect against(second_leg(game_x, "A"), :novice, playing: :black).is_under_way()
  expect not second_leg(game_x, game_y).is_under_way()
}

test "a save whose game 1 is unfinished opens there, with its own sides" {
  // The first has lost its last move, and the second has a move that the rules refuse.
  moves = each("C–D C C C C F A G G B B E E", "C–D C–D C C C C F A G G B B E E E")
  damaged = against(second_leg(moves, "A"), :master, playing: :black)
  expect damaged.mended() == against(first_leg(moves), :master)
}

expect second_leg(game_x, "A").mended() == second_leg(game_x, "A")

test "a study is never part of a match" (leg: Leg) {
  study = between_friends(:study(:gift), "A")
  expect Game { ..study, leg }.mended() == study
}
