// The lemma behind the claims in turn.stet.
part of turn

// Among the first `end` dishes, a mix tips the whole of a pool or none of it.
proof fn tipped_dishes_add_up(tray: Tray, channel: Int, end: Int) {
  require 0 <= end <= tray.dish_count()

  spec tipped = range_list(0, end).count(dish => is_tipped(tray, channel, dish))
  claim if tray.allows(:open(channel)) {
    ends = tray.channels[channel]
    tipped == tipped_with(tray, channel, ends.from, end) + tipped_with(tray, channel, ends.to, end)
  } else {
    tipped == 0
  }

  if end > 0 { tipped_dishes_add_up(tray, channel, end - 1) }
}

spec fn tipped_with(tray: Tray, channel: Int, dish: Int, end: Int) -> Int {
  if is_tipped(tray, channel, dish) { joined_among(tray, dish, end) } else { 0 }
}
