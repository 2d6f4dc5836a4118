// The move that someone is considering, which the page shows before it's made.
import ./game { Game }
import ./session
import ./tray { Move }
import ./turn { Turn }

// A tap or a hint lapses as soon as anyone moves. A resting pointer keeps its aim until the tray is
// replaced.
type Aim { game: Game, move: Move, is_tapped: Bool }

var latest: Aim? = none
live current = if @latest is some(latest) and is_on_table(latest.game) { @latest } else { none }

// The two games of a match share their opening.
fn is_on_table(game: Game) -> Bool {
  game.opening == session.game.opening and game.leg == session.game.leg
}

var hint: Aim? = none
live hinted = if @hint?.game == session.game { @hint?.move } else { none }

// A hint shows whenever nothing else is pointed at.
pub live move = if @current is some(current) { some(current.move) } else { @hinted }
pub live is_hint = @hinted is not none and @move == @hinted

pub live is_tapped =
  @current is some(current) and current.is_tapped and current.game == session.game

// This is none unless the move can be made.
pub live preview: Turn? = match @move {
  some(move) if session.can_play(move) => Turn { tray: session.tray, move }
  else => none
}

pub fn point_at(target: Move) {
  if @move != target {
    @latest = Aim { game: session.game, move: target, is_tapped: false }
  }
}

pub fn leave(target: Move) {
  if @move == target { @latest = none }
}

// A finger can't hover, so its first tap shows the move, and its second makes it.
pub fn tap(target: Move) {
  if @is_tapped and @move == target {
    play(target)
  } else {
    @latest = Aim { game: session.game, move: target, is_tapped: true }
  }
}

pub fn play(target: Move) {
  if not session.can_play(target) { return }
  @latest = none
  session.play(target)
}

// A hint or a first tap is dropped for good, since swaps can lead back to the game that it was for.
pub fn swap_sides() {
  if not session.game.can_swap_sides() { return }
  @hint = none
  if @is_tapped { @latest = none }
  session.swap_sides()
}

pub action ask_for_hint() {
  restart if running

  if not session.is_persons_turn { return }
  game = session.game
  best = await session.think(game, :master) else return
  if session.game != game { return }
  @hint = Aim { game, move: best, is_tapped: false }
  @latest = none
}
