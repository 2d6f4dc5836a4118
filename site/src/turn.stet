// What a move does, and the search for the mix that tips the most dishes.
import ./pool { Pool }
import ./tray { Move, Tray, joined_among, pool_size_is_true }

part proofs/turn

// A move, with the tray that it's made on.
pub data Turn { tray: Tray, move: Move }

pub fn Turn.next(self) -> Tray { @tray.after(@move) }

fn Turn.first_dish(self) -> Int {
  match @move {
    :pour(dish) => dish
    :open(channel) => @tray.channels[channel].from
  }
}

// The pool that the move leaves, and its dishes.
pub fn Turn.pool(self) -> Pool { @next().pool(@first_dish()) }
pub fn Turn.reached(self) -> List<Int> { @next().dishes_with(@first_dish()) }

// The dishes that come to favor another side, or neither.
pub fn Turn.swayed(self) -> List<Int> {
  leader = @pool().leader()
  @reached().filter(dish => @tray.pool(dish).leader() != leader)
}

// How many dishes would come to favor the side that's to move, if it opened this channel.
pub fn tipped_by(tray: Tray, channel: Int) -> Int {
  claim result == range_list(0, tray.dish_count()).count(dish => is_tipped(tray, channel, dish))

  proof tipped_dishes_add_up(tray, channel, tray.dish_count())
  if not tray.allows(:open(channel)) { return 0 }
  ends = tray.channels[channel]
  (one, other) = (tray.pool(ends.from), tray.pool(ends.to))
  proof pool_size_is_true(tray, ends.from)
  proof pool_size_is_true(tray, ends.to)
  if one.mixed(other).leader() != tray.turn { return 0 }
  [one, other].sum(pool => if pool.leader() == tray.turn { 0 } else { pool.dishes })
}

spec fn is_tipped(tray: Tray, channel: Int, dish: Int) -> Bool {
  0 <= dish < tray.dish_count()
    and tray.pool(dish).leader() != tray.turn
    and tray.after(:open(channel)).pool(dish).leader() == tray.turn
}

// The channels that tip the most dishes, if any tip two or more.
pub fn best_mixes(tray: Tray) -> List<Int> {
  claim every channel in result { tray.allows(:open(channel)) }
  claim every channel in 0..tray.channels.size {
    result.has(channel)
      == (tipped_by(tray, channel) >= 2 and every other in 0..tray.channels.size {
        tipped_by(tray, other) <= tipped_by(tray, channel)
      })
  }

  var best = List<Int>(), most = 2
  for channel in 0..tray.channels.size {
    invariant most >= 2 and (most == 2 or not best.is_empty())
    invariant every other in 0..channel { tipped_by(tray, other) <= most }
    invariant every other: Int {
      best.has(other) == (0 <= other < channel and tipped_by(tray, other) == most)
    }

    tipped = tipped_by(tray, channel)
    if tipped > most { (best, most) = ([], tipped) }
    if tipped == most { best.push(channel) }
  }

  // Any channel that's left out is beaten by the first one that's in.
  prove if best.first() is some(first) { best.has(first) and tipped_by(tray, first) == most }
  best
}
