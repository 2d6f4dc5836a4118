import random
import ./deal { Shape, deal }
import ./helpers { moves_on, played }

// Makes a line of dishes from their ink and water. Channel 0 links the first two, and so on.
pub fn line(contents: [(Int, Int)], turn: Side = :black) -> Tray {
  dishes = contents.map(((ink, water)) => Pool { ink, water })
  Tray(dishes, List.filled_by(dishes.size - 1, i => Channel { from: i, to: i + 1 }), turn)
}

// Tries every dish and every channel, so that a search by these doesn't rely on `Tray.moves`.
pub fn allowed_moves(tray: Tray) -> List<Move> {
  pours = List.filled_by(tray.dish_count(), it => Move.pour(it))
  mixes = List.filled_by(tray.channels.size, it => Move.open(it))
  (pours + mixes).filter(move => tray.allows(move))
}

test "Black pours ink, and then Clear pours water" {
  tray = played(line([(1, 1), (1, 1)]), "A B")
  expect tray.pool(0) == Pool { ink: 2, water: 1 } and tray.pool(1) == Pool { ink: 1, water: 2 }
  expect tray.turn == :black
}

test "a channel stays open, so one mix can tip several dishes" {
  pale = played(line([(1, 2), (1, 2), (4, 0)], turn: :clear), "A–B")
  expect (pale.leaning(:black), pale.leaning(:clear)) == (1, 2)
  dark = played(pale, "B–C")
  expect (dark.leaning(:black), dark.leaning(:clear)) == (3, 0)
  expect dark.dishes_with(2) == [0, 1, 2] and dark.pool(0).shade().written() == "6/10"
}

test "dishes that are sealed at the reference belong to neither side" {
  tray = played(line([(3, 1), (1, 3)]), "A–B A B")
  expect tray.is_finished()
  expect (tray.score(Side.black), tray.score(Side.clear), tray.score(none)) == (0, 0, 2)
}

test "a sealed dish takes no pour, and its channels stay shut" {
  tray = played(line([(0, 1), (2, 2), (0, 1)]), "B")
  expect tray.score(Side.black) == 1 and tray.leaning(:black) == 0
  expect not moves_on(tray, "B A–B B–C").any(move => tray.allows(move))
}

test "a channel opens once, and there's no move outside the tray" {
  tray = played(line([(0, 1), (1, 0)]), "A–B")
  expect not moves_on(tray, "A–B C").any(move => tray.allows(move))
  for no_such_channel in [-1, 1] { expect not tray.allows(:open(no_such_channel)) }
}

test "the listed moves reach each tray that can come next, just once" (shape: Shape, seed: u32) {
  var tray = deal(shape, seed), chance = random.new(seed)
  while chance.choice(allowed_moves(tray)) is some(next) {
    listed = tray.moves().map(move => tray.after(move))
    for move in allowed_moves(tray) {
      reached = tray.after(move)
      expect listed.count(it => it == reached) == 1
    }

    tray = tray.after(next)
  }
}

// The model has no pools. It keeps each dish's own liquid, in sixtieths of a measure, which any
// number of dishes up to six can share evenly.
type Model { ink: List<Int>, water: List<Int>, is_open: List<Bool> }

fn Model.is_full(self, dish: Int) -> Bool { @ink[dish] + @water[dish] == 300 }

fn Model.level_around(edit self, dish: Int) {
  var first = dish, end = dish + 1
  while first > 0 and @is_open[first - 1] { first -= 1 }
  while end < 6 and @is_open[end - 1] { end += 1 }
  (ink, water) = (@ink[first..end].sum(), @water[first..end].sum())
  @ink[first..end].fill(ink / (end - first))
  @water[first..end].fill(water / (end - first))
}

fn Model.play(edit self, move: Move, side: Side) -> Bool {
  match move {
    :pour(dish) => {
      if @is_full(dish) { return false }
      if side == :black { @ink[dish] += 60 } else { @water[dish] += 60 }
      @level_around(dish)
    }
    :open(at) => {
      if @is_open[at] or @is_full(at) or @is_full(at + 1) { return false }
      @is_open[at] = true
      @level_around(at)
    }
  }

  true
}

test "each dish holds what it would if the liquid really flowed" (picks: List<(Bool, u8)>) {
  contents = [(1, 0), (0, 3), (2, 2), (0, 0), (3, 1), (1, 2)]
  var tray = line(contents)
  var model = Model {
    ink: contents.map(it => it.0 * 60),
    water: contents.map(it => it.1 * 60),
    is_open: List.filled(5, false),
  }

  for (is_pour, at) in picks {
    move = if is_pour { Move.pour(Int(at) % 6) } else { Move.open(Int(at) % 5) }
    is_allowed = model.play(move, tray.turn)
    expect tray.play(move) == is_allowed

    var sealed_inks = List<Int>()
    for dish in 0..6 {
      Pool { ink, water, dishes } = tray.pool(dish)
      expect (model.ink[dish] * dishes, model.water[dish] * dishes) == (ink * 60, water * 60)
      if model.is_full(dish) { sealed_inks.push(model.ink[dish]) }
    }

    expect tray.score(Side.black) == sealed_inks.count(it => it > 150)
    expect tray.score(Side.clear) == sealed_inks.count(it => it < 150)
    expect tray.is_finished() == (sealed_inks.size == 6)
  }
}
