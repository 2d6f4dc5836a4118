// The lemmas behind the claims in search.stet.
part of search

proof fn worths_add_up(tray: Tray) {
  spec (side, pools) = (tray.turn, tray.all_pools())
  spec hopes = pools.sum(pool => prospect(side, pool))
  claim pools.sum(pool => worth_to(side, pool)) == margin(tray, side) * sealed_worth + hopes
  claim if tray.is_finished() { hopes == 0 }
  claim -victory_worth < margin(tray, side) * sealed_worth + hopes < victory_worth

  prove tray.score(side) == tray.dishes_owned(side)
  prove tray.score(side.other()) == tray.dishes_owned(side.other())
  pool_worths_add_up(pools, side)
}

spec fn sealed_for(pools: [Pool], side: Side) -> Int {
  pools.sum(it => if it.belongs_to(side) { it.dishes } else { 0 })
}

proof fn pool_worths_add_up(pools: [Pool], side: Side) {
  spec worth = pools.sum(pool => worth_to(side, pool))
  spec lead = sealed_for(pools, side) - sealed_for(pools, side.other())
  claim worth == lead * sealed_worth + pools.sum(pool => prospect(side, pool))

  // A dish is worth at most 85 for its safety, and 10 for each of its five measures.
  claim worth.abs() <= 135 * pools.sum(it => it.dishes)

  if pools.size > 0 { pool_worths_add_up(pools[..pools.size - 1], side) }
}
