import ./deal { deal }
import ./helpers { move_on, played }
import ./tray { line }

test "the best mix is the one that tips the most dishes, and not the first that tips several" {
  tray = played(line([(1, 2), (1, 2), (4, 0), (1, 2), (1, 2), (1, 2)], turn: :clear), "A–B D–E E–F")
  expect (tipped_by(tray, 1), tipped_by(tray, 2)) == (2, 3)
  expect best_mixes(tray) == [2]
  expect Turn { tray, move: move_on(tray, "C–D") }.swayed() == [3, 4, 5]
  expect Turn { tray, move: move_on(tray, "C–D") }.reached() == [2, 3, 4, 5]
}

test "a mix that only evens dishes out, or tips them to the other side, isn't offered" {
  expect best_mixes(played(line([(1, 2), (1, 2), (2, 0)], turn: :clear), "A–B")).is_empty()
  expect best_mixes(played(line([(1, 2), (1, 2), (4, 0)]), "A–B")).is_empty()
}

test "one dish isn't several" { expect best_mixes(line([(4, 0), (1, 2)])).is_empty() }

test "a mix tips as many dishes as it's said to" (seed: u8, channels: List<u8>) {
  var tray = deal(:star, seed)
  for pick in channels {
    channel = Int(pick) % tray.channels.size
    next = tray.after(:open(channel))
    expect tipped_by(tray, channel) == max(0, next.leaning(tray.turn) - tray.leaning(tray.turn))
    tray = next
  }
}
