// What the opponent's claims mean by a best move. This prunes nothing and never runs, and it has to
// stay apart from the search that it checks.
part of search

// No allowed move leaves the other side worse off, looking `depth` moves ahead in all.
spec fn is_best(tray: Tray, move: Move, depth: Int, goal: Goal) -> Bool {
  every other: Move {
    if tray.allows(other) {
      gain(tray, other, depth, goal) <= gain(tray, move, depth, goal)
    }
  }
}

// What a move is worth to the side that makes it, if both sides then play their best.
spec fn gain(tray: Tray, move: Move, depth: Int, goal: Goal) -> Int {
  decreases (max(depth, 1), 0, 0)

  -outlook(tray.after(move), depth - 1, goal)
}

// What a tray is worth to the side that's to move, if both sides play their best for `depth` moves.
spec fn outlook(tray: Tray, depth: Int, goal: Goal) -> Int {
  decreases (max(depth, 0), 2, 0)

  if depth <= 0 or tray.is_finished() { return true_worth(tray, goal) }
  greatest_gain(tray, move_count(tray), depth, goal)
}

// The most that any allowed move gains, among the first `count`.
spec fn greatest_gain(tray: Tray, count: Int, depth: Int, goal: Goal) -> Int {
  require depth >= 1, 0 <= count <= move_count(tray)
  decreases (depth, 1, count)

  if count == 0 { return -beyond_any_worth }
  (earlier, last) = (greatest_gain(tray, count - 1, depth, goal), move_at(tray, count - 1))
  if tray.allows(last) { max(earlier, gain(tray, last, depth, goal)) } else { earlier }
}

// The move ends the game in a win, or else every reply to it does.
spec fn is_sure_win(tray: Tray, move: Move) -> Bool {
  next = tray.after(move)
  tray.allows(move)
    and if next.is_finished() {
      next.winner() == tray.turn
    } else {
      every reply: Move {
        if next.allows(reply) { next.after(reply).winner() == tray.turn }
      }
    }
}

// The moves are numbered, allowed or not: first every dish, and then every channel.
spec fn move_count(tray: Tray) -> Int { tray.dish_count() + tray.channels.size }

spec fn move_at(tray: Tray, number: Int) -> Move {
  require 0 <= number < move_count(tray)

  if number < tray.dish_count() { :pour(number) } else { :open(number - tray.dish_count()) }
}

// How many more sealed dishes are this side's than the other's, by their exact shades.
spec fn margin(tray: Tray, side: Side) -> Int {
  tray.dishes_owned(side) - tray.dishes_owned(side.other())
}

// Each sealed dish counts alike for its true owner. Only the unsealed pools are guessed at.
spec fn true_worth(tray: Tray, goal: Goal) -> Int {
  lead = margin(tray, tray.turn)
  if tray.is_finished() {
    prize = if goal == :victory { victory_worth } else { 0 }
    return lead * sealed_worth + max(-1, min(lead, 1)) * prize
  }

  lead * sealed_worth + tray.all_pools().sum(pool => prospect(tray.turn, pool))
}

spec fn prospect(side: Side, pool: Pool) -> Int {
  if pool.is_sealed() or pool.ink == pool.water { return 0 }
  if (pool.ink > pool.water) == (side == :black) { promise(pool) } else { -promise(pool) }
}

spec fn is_searchable(tray: Tray) -> Bool { move_count(tray) <= most_moves }

spec fn kept(worth: Int, floor: Int, ceiling: Int) -> Int { max(floor, min(worth, ceiling)) }

// These moves are all allowed, and reach every tray that can come next.
spec fn covers(tray: Tray, moves: [Move]) -> Bool {
  every move in moves { tray.allows(move) } and every move: Move {
    if tray.allows(move) {
      any listed in moves { tray.after(listed) == tray.after(move) }
    }
  }
}
