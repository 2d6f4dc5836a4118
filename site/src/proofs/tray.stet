// The lemmas behind the claims in tray.stet.
part of tray

// The number under which `moves` notes that it has seen a move.
spec fn key_of(tray: Tray, move: Move) -> Int {
  if not tray.allows(move) { return -1 }
  match move {
    :pour(dish) => pair_key(tray.pool_of[dish], tray.pool_of[dish])
    :open(index) =>
      pair_key(tray.pool_of[tray.channels[index].from], tray.pool_of[tray.channels[index].to])
  }
}

proof fn same_key_same_tray(tray: Tray, one: Move, other: Move) {
  require tray.allows(one), tray.allows(other), key_of(tray, one) == key_of(tray, other)
  claim tray.after(one) == tray.after(other)
}

proof fn has_a_move_until_finished(tray: Tray) {
  claim tray.is_finished() == every dish in 0..tray.dish_count() { not tray.allows(:pour(dish)) }
}

proof fn pools_add_up_to_dishes(tray: Tray, owner: Side?) {
  claim owned_in(tray.pools, owner) == tray.dishes_owned(owner)

  first_pools_add_up(tray, owner, tray.pools.size)
}

proof fn first_pools_add_up(tray: Tray, owner: Side?, end: Int) {
  require 0 <= end <= tray.pools.size
  claim owned_in(tray.pools[..end], owner)
    == tray.pool_of.count(place => 0 <= place < end and tray.pools[place].belongs_to(owner))

  if end > 0 { first_pools_add_up(tray, owner, end - 1) }
}

// Once a tray is finished, each dish is counted just once, and those for neither come in pairs.
proof fn scores_add_up(tray: Tray) {
  spec owned = tray.dishes_owned(Side.black) + tray.dishes_owned(Side.clear)
  claim if tray.is_finished() { owned + tray.dishes_owned(none) == tray.dish_count() }
  claim tray.dishes_owned(none) % 2 == 0

  // Each score is a sum over the pools, and those sums are easy to add up.
  prove every owner: Side? { tray.dishes_owned(owner) == owned_in(tray.pools, owner) } by {
    pools_add_up_to_dishes(tray, owner)
  }

  shares_add_up(tray.pools)
}

spec fn owned_in(pools: [Pool], owner: Side?) -> Int {
  pools.sum(it => if it.belongs_to(owner) { it.dishes } else { 0 })
}

proof fn shares_add_up(pools: [Pool]) {
  spec owned = owned_in(pools, Side.black) + owned_in(pools, Side.clear)
  claim if pools.all(it => it.is_sealed()) {
    owned + owned_in(pools, none) == pools.sum(it => it.dishes)
  }

  claim owned_in(pools, none) % 2 == 0

  if pools.size > 0 { shares_add_up(pools[..pools.size - 1]) }
}

// How many of the first `end` dishes are in this one's pool.
pub spec fn joined_among(tray: Tray, dish: Int, end: Int) -> Int {
  size = tray.dish_count()
  range_list(0, end)
    .count(other => 0 <= dish < size and 0 <= other < size and tray.are_joined(dish, other))
}

pub proof fn pool_size_is_true(tray: Tray, dish: Int) {
  require 0 <= dish < tray.dish_count()
  claim tray.pool(dish).dishes == joined_among(tray, dish, tray.dish_count())
}

// From here on, a side loses none of its sealed dishes, and gains at most the unsealed ones.
pub proof fn only_unsealed_dishes_are_left(tray: Tray, later: Tray, side: Side) {
  require later.keeps_seals_of(tray)
  claim 0 <= later.dishes_owned(side) - tray.dishes_owned(side) <= tray.unsealed()
}
