// The lemmas behind the claims about a game.
part of game

proof fn replay_keeps_the_rules(first: Tray, moves: [Move], turns: [Turn]) {
  require turns.size <= moves.size
  require every at, turn in turns {
    turn.move == moves[at]
      and turn.tray == tray_at(first, moves, at)
      and turn.tray.allows(turn.move)
  }

  spec last = tray_at(first, moves, turns.size)
  claim last.ink() == first.ink() + pours_by(:black, turns)
  claim last.water() == first.water() + pours_by(:clear, turns)
  claim every turn in turns { last.keeps_seals_of(turn.tray) }

  if turns.size > 0 {
    replay_keeps_the_rules(first, moves, turns[..turns.size - 1])
  }
}

proof fn same_start(first: Tray, one: [Move], other: [Move], count: Int) {
  require 0 <= count <= min(one.size, other.size), every at in 0..count { one[at] == other[at] }
  claim every at in 0..=count { tray_at(first, one, at) == tray_at(first, other, at) }

  if count > 0 { same_start(first, one, other, count - 1) }
}
