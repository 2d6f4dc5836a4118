// The trays that a game can start from. A save holds only the seed, so what a seed deals must never
// change (see saves.tests).
import random
import ./layout { Layout }
import ./pool { Pool }
import ./tray { Tray }

// Each has an odd number of dishes. A pool can only be sealed at the reference if it has an even
// number, so an odd number are always owned, and no game is drawn.
pub table Shape | title: Str | dishes: Int {
  blossom       | "Blossom"  | 7
  star          | "Star"     | 13
  pond          | "Pond"     | 19
}

pub fn Shape.layout(self) -> Layout {
  match self {
    :blossom => Layout([2, 3, 2])
    :star => Layout([1, 4, 3, 4, 1])
    :pond => Layout([3, 4, 5, 4, 3])
  }
}

// The ink and water of the dark dishes. Some have a narrow lead, which a mix can overturn, and some
// have ink to spare.
const dark_dishes = [(2, 1), (3, 0), (3, 1), (4, 0), (2, 1), (2, 0), (3, 1), (2, 1), (3, 0)]

// Every dark dish has a pale twin, and they're shuffled. Black moves first.
pub fn deal(shape: Shape, seed: Int) -> Tray {
  var dishes: List<Pool> = [spare_dish(shape)]
  for (more, less) in dark_dishes[..shape.dishes / 2] {
    dishes.push(Pool { ink: more, water: less })
    dishes.push(Pool { ink: less, water: more })
  }

  var shuffler = random.new(seed)
  shuffler.shuffle(edit dishes)
  Tray(dishes, shape.layout().channels, :black)
}

// The odd dish leans to Clear, to make up for moving second. Among only seven dishes that would
// decide the game, so there it's even.
fn spare_dish(shape: Shape) -> Pool {
  Pool { ink: 1, water: if shape == :blossom { 1 } else { 2 } }
}

test "both sides are dealt the same dishes, but for the spare one" (shape: Shape, seed: Int) {
  tray = deal(shape, seed)
  spare = if shape == :blossom { 0 } else { 1 }
  expect tray.dish_count() == shape.layout().centers.size and tray.dish_count() == shape.dishes
  expect tray.water() == tray.ink() + spare
  expect tray.leaning(:black) == shape.dishes / 2
  expect tray.leaning(:clear) == shape.dishes / 2 + spare
}

expect deal(:star, 1) == deal(:star, 1) and deal(:star, 1) != deal(:star, 2)
