// The lemmas behind the claims in search.stet.
part of search

proof fn worths_add_up(tray: Tray) {
  spec (side, pools) = (tray.turn, tray.all_pools())
  spec hopes = pools.sum(pool => prospect(side, pool))
  claim pools.sum(pool => worth_to(side, pool)) == margin(tray, side) * sealed_worth + hopes
  claim if tray.is_finished() { hopes == 0 }
  claim -victory_worth < margin(tray, side) * sealed_worth + hopes < victory_worth

  prove tray.score(side) == tray.dishes_owned(side)
  prove tray.score(side.other()) == tray.dishes_owned(side.other())
  pool_worths_add_up(pools, side)
}

spec fn sealed_for(pools: [Pool], side: Side) -> Int {
  pools.sum(it => if it.belongs_to(side) { it.dishes } else { 0 })
}

proof fn pool_worths_add_up(pools: [Pool], side: Side) {
  spec worth = pools.sum(pool => worth_to(side, pool))
  spec lead = sealed_for(pools, side) - sealed_for(pools, side.other())
  claim worth == lead * sealed_worth + pools.sum(pool => prospect(side, pool))

  // A dish is worth at most 85 for its safety, and 10 for each of its five measures.
  claim worth.abs() <= 135 * pools.sum(it => it.dishes)

  if pools.size > 0 { pool_worths_add_up(pools[..pools.size - 1], side) }
}

proof fn greatest_gain_is_a_gain(tray: Tray, count: Int, depth: Int, goal: Goal) {
  require depth >= 1, 0 <= count <= move_count(tray)

  spec greatest = greatest_gain(tray, count, depth, goal)
  claim every at in 0..count {
    if tray.allows(move_at(tray, at)) { gain(tray, move_at(tray, at), depth, goal) <= greatest }
  }

  claim greatest == -beyond_any_worth or any move: Move {
    tray.allows(move) and gain(tray, move, depth, goal) == greatest
  }

  if count > 0 { greatest_gain_is_a_gain(tray, count - 1, depth, goal) }
}

proof fn no_move_gains_more(tray: Tray, move: Move, depth: Int, goal: Goal) {
  require depth >= 1, tray.allows(move)
  claim gain(tray, move, depth, goal) <= outlook(tray, depth, goal)

  greatest_gain_is_a_gain(tray, move_count(tray), depth, goal)
  match move {
    :pour(dish) => { prove move_at(tray, dish) == move }
    :open(channel) => { prove move_at(tray, tray.dish_count() + channel) == move }
  }
}

proof fn outlook_is_bounded(tray: Tray, depth: Int, goal: Goal) {
  decreases max(depth, 0)
  claim -beyond_any_worth < outlook(tray, depth, goal) < beyond_any_worth

  worths_add_up(tray)
  if depth > 0 and not tray.is_finished() {
    greatest_gain_is_a_gain(tray, move_count(tray), depth, goal)
    prove every move: Move {
      if tray.allows(move) {
        -beyond_any_worth < outlook(tray, depth, goal)
          and gain(tray, move, depth, goal) < beyond_any_worth
      }
    } by {
      outlook_is_bounded(tray.after(move), depth - 1, goal)
      no_move_gains_more(tray, move, depth, goal)
    }
  }
}

proof fn listed_moves_are_enough(tray: Tray, moves: [Move], depth: Int, goal: Goal) {
  require depth >= 1, not tray.is_finished(), covers(tray, moves)
  claim every move in moves { gain(tray, move, depth, goal) <= outlook(tray, depth, goal) }
  claim any move in moves { gain(tray, move, depth, goal) == outlook(tray, depth, goal) }

  greatest_gain_is_a_gain(tray, move_count(tray), depth, goal)
  outlook_is_bounded(tray, depth, goal)
  prove every move in moves { gain(tray, move, depth, goal) <= outlook(tray, depth, goal) } by {
    no_move_gains_more(tray, move, depth, goal)
  }
}

proof fn best_listed_is_best(tray: Tray, moves: [Move], best: Move, depth: Int, goal: Goal) {
  require covers(tray, moves)
  require every move in moves {
    gain(tray, move, depth, goal) <= gain(tray, best, depth, goal)
  }

  claim is_best(tray, best, depth, goal)
}

proof fn only_an_ending_is_worth_victory(tray: Tray) {
  claim (true_worth(tray, :victory) >= victory_worth) == (tray.winner() == tray.turn)
  claim (true_worth(tray, :victory) <= -victory_worth) == (tray.winner() == tray.turn.other())

  worths_add_up(tray)
}

proof fn sure_wins_gain_most(tray: Tray, move: Move) {
  require tray.allows(move)
  claim is_sure_win(tray, move) == (gain(tray, move, 2, :victory) >= victory_worth)

  spec next = tray.after(move)
  only_an_ending_is_worth_victory(next)
  if not next.is_finished() {
    outlook_is_bounded(next, 1, :victory)
    greatest_gain_is_a_gain(next, move_count(next), 1, :victory)
    prove every reply: Move {
      if next.allows(reply) {
        gain(next, reply, 1, :victory) <= outlook(next, 1, :victory)
          and (gain(next, reply, 1, :victory) <= -victory_worth)
            == (next.after(reply).winner() == tray.turn)
      }
    } by {
      no_move_gains_more(next, reply, 1, :victory)
      only_an_ending_is_worth_victory(next.after(reply))
    }
  }
}
