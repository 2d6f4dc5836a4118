import json
import random
import ./deal { Shape, deal }
import ./game { Leg, Rival }
import ./helpers { first_leg, game_x, game_y, second_leg }
import ./tray { Tray, allowed_moves }

fn totals(game: Game) -> (Int, Int) { (total(game, :one), total(game, :two)) }

test "dishes that lean, or are sealed at the reference, count for nobody" {
  expect totals(first_leg("")) == (0, 0) and totals(first_leg(game_x)) == (2, 3)
  expect totals(second_leg(game_x, "")) == (2, 3)
}

test "only the totals decide, and only once game 2 is finished" {
  // Each wins a game here.
  expect totals(second_leg(game_x, game_y)) == (7, 5)
  expect winner(second_leg(game_x, game_y)) == Player.one
  expect winner(second_leg(game_y, game_x)) == Player.two
  expect is_over(second_leg(game_x, game_x)) and winner(second_leg(game_x, game_x)) is none
  expect winner(first_leg(game_y)) is none and winner(second_leg(game_y, "A F B B D D")) is none
}

test "a lead that equals the unsealed dishes can still be caught" {
  expect totals(second_leg(game_y, "A F B B")) == (3, 7)
  expect out_of_reach(second_leg(game_y, "A F B B")) is none
  expect out_of_reach(second_leg(game_y, "A F B B D D")) == Player.two
}

// The model looks at each dish's measures, and shares no code with the totals.
fn sealed_for(tray: Tray, side: Side) -> Int {
  tray.dishes().map(dish => tray.pool(dish)).count(pool => {
    own = if side == :black { pool.ink } else { pool.water }
    pool.ink + pool.water == 5 * pool.dishes and 2 * own > 5 * pool.dishes
  })
}

test "a whole match follows a plain tally, through take backs, swaps and reloads" (
  shape: Shape,
  seed: u32,
  rival: Rival?,
) {
  set_time_limit(120s)
  var game = Game { opening: :dealt(shape, seed), rival, leg: Leg.first }, chance = random.new(seed)
  var side = if rival?.side == Side.black { Side.clear } else { Side.black }
  var banked = (0, 0), promised: Player? = none
  for number in 1..=2 {
    var tray = deal(shape, seed), earlier = List<Tray>()
    loop {
      (one, two) = (banked.0 + sealed_for(tray, side), banked.1 + sealed_for(tray, side.other()))
      open = tray.dishes().count(dish => tray.allows(:pour(dish)))
      ahead = if one > two { some(Player.one) } else if two > one { some(Player.two) } else { none }
      expect game.tray() == tray and totals(game) == (one, two)
      expect winner(game) == (if number == 2 and open == 0 { ahead } else { none })
      is_safe = number == 2 and 0 < open < (one - two).abs()
      expect out_of_reach(game) == (if is_safe { ahead } else { none })
      if promised is not none { expect ahead == promised }
      if is_safe { promised = ahead }

      if chance.below(12) == 0 {
        game.take_back()
        if earlier.find_last_where(it => rival is none or it.turn == side) is some(own) {
          tray = earlier[own]
          earlier.truncate(own)
        }

        promised = none
      } else if chance.below(8) == 0 {
        game.swap_sides()
        if rival is not none and number == 1 and open > 0 and tray.turn == side {
          side = side.other()
        }
      } else if chance.choice(allowed_moves(tray)) is some(move) {
        earlier.push(tray)
        game.play(tray.turn, move)
        tray = tray.after(move)
      } else {
        banked = (one, two)
        break
      }

      game = json.decode<Game>(json.encode(game)).mended()
    }

    game.begin_return_game()
    side = side.other()
  }
}
