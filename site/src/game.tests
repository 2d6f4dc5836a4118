fn against(side: Side?) -> Game {
  Game { opening: :dealt(:star, 1), rival: side.map(it => Rival { side: it, skill: :novice }) }
}

test "nobody moves twice in a row" {
  var game = against(none)
  game.play(:black, :pour(0))
  game.play(:black, :pour(1))
  expect game.moves == [Move.pour(0)]
}

test "taking back returns to a person's last turn" {
  (rival, moves_left) = each((none, 1), (some(Side.clear), 0), (some(Side.black), 1))
  var game = Game { ..against(rival), moves: [:pour(0), :pour(1)] }
  game.take_back()
  expect game.moves.size == moves_left
}

test "the rival's opening move can't be taken back" {
  expect not Game { ..against(Side.black), moves: [:pour(0)] }.can_take_back()
}

test "a game goes on from just before a move that the rules refuse" {
  var game = Game { ..against(none), moves: [:pour(0), :open(99), :pour(1)] }
  game.play(:clear, :pour(2))
  expect game.moves == [Move.pour(0), Move.pour(2)]
}

type Step = pour(u8) | open(u8) | take_back | reload

test "a game follows a plain stack of trays, through saves and take backs" (
  shape: Shape,
  seed: u32,
  steps: List<Step>,
) {
  var game = Game { opening: :dealt(shape, seed), rival: none }
  var tray = deal(shape, seed), earlier = List<Tray>()
  for step in steps {
    match step {
      :pour(at) | :open(at) => {
        move = if step is :pour(_) { Move.pour(at % 20) } else { Move.open(at % 43) }
        game.play(tray.turn, move)
        if tray.allows(move) { earlier.push(tray) }
        tray = tray.after(move)
      }
      :take_back => {
        game.take_back()
        if earlier.pop() is some(last) { tray = last }
      }
      :reload => game = json.decode<Game>(json.encode(game))
    }

    expect game.tray() == tray and game.turns().map(turn => turn.tray) == earlier
  }
}
