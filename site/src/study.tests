import ./search
import ./tray { allowed_moves }

// Whether this side can force a win. It plays every line to the end, and doesn't use the opponent's
// search or its list of moves.
pub fn can_win(tray: Tray, side: Side, edit known: Map<Tray, Bool>) -> Bool {
  if 2 * tray.score(side) > tray.dish_count() { return true }
  if 2 * tray.score(side.other()) >= tray.dish_count() { return false }
  if tray.is_finished() { return tray.winner() == side }
  if known.get(tray) is some(answer) { return answer }
  wins = if tray.turn == side {
    allowed_moves(tray).any(move => can_win(tray.after(move), side, edit known))
  } else {
    allowed_moves(tray).all(move => can_win(tray.after(move), side, edit known))
  }

  known[tray] = wins
  wins
}

test "just one first move wins each study, and it's the one that a hint gives" {
  set_time_limit(120s)
  for study in Study.all {
    tray = study.tray()
    var known = Map<Tray, Bool>()
    winning = allowed_moves(tray).filter(move => can_win(tray.after(move), study.side, edit known))
    expect winning.size == 1
    expect search.choose(tray, :master, 0) == winning[0]
  }
}

// Follows every line that a person could take against the Master, who also gives the hints.
fn explore(tray: Tray, side: Side, made: Int, edit known: Map<Tray, Bool>, edit seen: Set<Tray>) {
  if seen.has(tray) { return }
  seen.add(tray)
  best = search.choose(tray, :master, made) else return
  expect can_win(tray.after(best), side, edit known) == can_win(tray, side, edit known)
  for move in allowed_moves(tray) {
    if tray.turn == side or move == best {
      explore(tray.after(move), side, made + 1, edit known, edit seen)
    }
  }
}

test "in a study, no hint throws away a win, and the Master forgives no mistake" {
  set_time_limit(10m)
  for study in Study.all {
    var known = Map<Tray, Bool>(), seen = Set<Tray>()
    explore(study.tray(), study.side, 0, edit known, edit seen)
  }
}
