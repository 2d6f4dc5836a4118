import ./helpers { first_leg, game_x, game_y, second_leg, written }

fn against(side: Side?) -> Game {
  Game { opening: :dealt(:star, 1), rival: side.map(it => Rival { side: it, skill: :novice }) }
}

test "nobody moves twice in a row" {
  var game = against(none)
  game.play(:black, :pour(0))
  game.play(:black, :pour(1))
  expect game.moves == [Move.pour(0)]
}

test "taking back returns to a person's last turn" {
  (rival, moves_left) = each((none, 1), (some(Side.clear), 0), (some(Side.black), 1))
  var game = Game { ..against(rival), moves: [:pour(0), :pour(1)] }
  game.take_back()
  expect game.moves.size == moves_left
}

test "the rival's opening move can't be taken back" {
  expect not Game { ..against(Side.black), moves: [:pour(0)] }.can_take_back()
}

test "a game goes on from just before a move that the rules refuse" {
  var game = Game { ..against(none), moves: [:pour(0), :open(99), :pour(1)] }
  game.play(:clear, :pour(2))
  expect game.moves == [Move.pour(0), Move.pour(2)]
}

type Step = pour(u8) | open(u8) | take_back | reload

test "a game follows a plain stack of trays, through saves and take backs" (
  shape: Shape,
  seed: u32,
  steps: List<Step>,
) {
  var game = Game { opening: :dealt(shape, seed), rival: none }
  var tray = deal(shape, seed), earlier = List<Tray>()
  for step in steps {
    match step {
      :pour(at) | :open(at) => {
        move = if step is :pour(_) { Move.pour(at % 20) } else { Move.open(at % 43) }
        game.play(tray.turn, move)
        if tray.allows(move) { earlier.push(tray) }
        tray = tray.after(move)
      }
      :take_back => {
        game.take_back()
        if earlier.pop() is some(last) { tray = last }
      }
      :reload => game = json.decode<Game>(json.encode(game))
    }

    expect game.tray() == tray and game.turns().map(turn => turn.tray) == earlier
  }
}

test "a swap changes the rival's side alone, and take back then goes by the new sides" {
  before = Game { ..against(Side.clear), moves: [:pour(0), :pour(1)] }
  var game = copy before
  game.swap_sides()
  expect game == Game { ..before, rival: Rival { side: :black, skill: :novice } }
  game.take_back()
  expect game == Game { ..against(Side.black), moves: [:pour(0)] }
}

test "a swap is refused out of turn, after the end, between friends, in a study and in game 2" {
  rival = Rival { side: :clear, skill: :master }
  before = each(
    against(Side.black),
    Game { ..first_leg(game_x), rival, leg: none },
    Game { ..first_leg(game_y), rival: rival.on_other_side(), leg: none },
    Game { ..first_leg(game_y), rival: rival.on_other_side() },
    against(none),
    Game { opening: :study(:measure), rival },
    Game { ..second_leg(game_y, ""), rival },
    Game { ..second_leg(game_y, "A F B B D D"), rival },
  )

  var game = copy before
  game.swap_sides()
  expect not before.can_swap_sides() and game == before
}

test "the return game has the same deal and opponent, with the sides changed" (
  side: Side,
  skill: Skill,
) {
  first = Game { ..first_leg(game_x), rival: Rival { side, skill } }
  var game = copy first
  game.begin_return_game()
  expect game.tray() == deal(:blossom, 0) and game.tray().turn == :black
  expect game.rival == Rival { side: side.other(), skill } and game.first_game() == first
  game.take_back()
  expect game.is_return_game() and not game.can_take_back()
}

test "only a finished game 1 has a return game" {
  before = each(
    first_leg(""),
    first_leg("C–D C C C C F A G G B B E E"),
    second_leg(game_x, game_y),
    Game { ..first_leg(game_x), leg: none },
  )

  var game = copy before
  game.begin_return_game()
  expect game == before
}

test "a match is under way from a person's first move until game 2 ends" {
  opener = Rival { side: :black, skill: :novice }
  expect not first_leg("").is_under_way()
  expect not Game { ..first_leg("A"), rival: opener }.is_under_way()
  expect first_leg("A").is_under_way() and first_leg(game_x).is_under_way()
  expect second_leg(game_x, "").is_under_way()
  expect Game { ..second_leg(game_x, "A"), rival: opener }.is_under_way()
  expect not second_leg(game_x, game_y).is_under_way()
}

test "a save whose game 1 is unfinished opens there, with its own sides" {
  // The first has lost its last move, and the second has a move that the rules refuse.
  moves = each("C–D C C C C F A G G B B E E", "C–D C–D C C C C F A G G B B E E E")
  damaged = Game { ..second_leg(moves, "A"), rival: Rival { side: :black, skill: :master } }
  expect damaged.mended()
    == Game { ..first_leg(moves), rival: Rival { side: :clear, skill: :master } }
}

expect second_leg(game_x, "A").mended() == second_leg(game_x, "A")

test "a study is never part of a match" (leg: Leg) {
  study = Game { opening: :study(:gift), rival: none, moves: written("A") }
  expect Game { ..study, leg }.mended() == study
}
