// The lemmas behind the claims in tray.stet.
part of tray

// The number under which `moves` notes that it has seen a move.
spec fn key_of(tray: Tray, move: Move) -> Int {
  if not tray.allows(move) { return -1 }
  match move {
    :pour(dish) => pair_key(tray.pool_of[dish], tray.pool_of[dish])
    :open(index) =>
      pair_key(tray.pool_of[tray.channels[index].from], tray.pool_of[tray.channels[index].to])
  }
}

proof fn same_key_same_tray(tray: Tray, one: Move, other: Move) {
  require tray.allows(one), tray.allows(other), key_of(tray, one) == key_of(tray, other)
  claim tray.after(one) == tray.after(other)
}

proof fn has_a_move_until_finished(tray: Tray) {
  claim tray.is_finished() == every dish in 0..tray.dish_count() { not tray.allows(:pour(dish)) }
}
