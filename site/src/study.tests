import ./search
import ./tray { allowed_moves }

// Whether this side can force a win. It plays every line to the end, and doesn't use the opponent's
// search or its list of moves.
fn can_win(tray: Tray, side: Side, edit known: Map<Tray, Bool>) -> Bool {
  if 2 * tray.score(side) > tray.dish_count() { return true }
  if 2 * tray.score(side.other()) >= tray.dish_count() { return false }
  if tray.is_finished() { return tray.winner() == side }
  if known.get(tray) is some(answer) { return answer }
  wins = if tray.turn == side {
    allowed_moves(tray).any(move => can_win(tray.after(move), side, edit known))
  } else {
    allowed_moves(tray).all(move => can_win(tray.after(move), side, edit known))
  }

  known[tray] = wins
  wins
}

test "just one first move wins each study, and it's the one that a hint gives" {
  set_time_limit(120s)
  for study in Study.all {
    tray = study.tray()
    var known = Map<Tray, Bool>()
    winning = allowed_moves(tray).filter(move => can_win(tray.after(move), study.side, edit known))
    expect winning.size == 1
    expect search.choose(tray, :master, 0) == winning[0]
  }
}
