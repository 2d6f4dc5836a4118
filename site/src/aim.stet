// What a person is aiming at, and the move that this puts on show. Nothing here changes the game.
import ./game { Game }
import ./session
import ./thinking
import ./tray { Move }
import ./turn { Turn }

// Where the mouse, the focus or a finger last came to rest, and the game as it was then.
type Pointer { game: Game, move: Move, is_tap: Bool }

// The Master's move in that game.
type Hint { game: Game, move: Move }

// The dish or gate that the prompt speaks of. Its move may not be allowed.
pub data Aim { move: Move, is_hint: Bool, is_first_tap: Bool }

var pointer: Pointer? = none
var hint: Hint? = none

pub live current = aim_in(session.game, @pointer, @hint)

// No move is on show when the aim is on a sealed dish, or while the rival thinks.
pub live on_show: Turn? = match @current?.move {
  some(move) if session.can_play(move) => Turn { tray: session.tray, move }
  else => none
}

// The pointer comes before the hint, and keeps its aim until the tray is replaced. A hint or a
// first tap counts only while the game is just as it was then. So a hint lapses when anyone moves,
// and Take back restores it.
fn aim_in(game: Game, latest: Pointer?, given: Hint?) -> Aim? {
  hinted = if given?.game == game { given?.move } else { none }
  if latest is some(it) and is_same_table(it.game, game) {
    is_first_tap = it.is_tap and it.game == game
    return Aim { move: it.move, is_hint: it.move == hinted, is_first_tap }
  }

  Aim { move: try hinted, is_hint: true, is_first_tap: false }
}

// The two games of a match share their opening.
fn is_same_table(one: Game, other: Game) -> Bool {
  one.opening == other.opening and one.leg == other.leg
}

pub fn point_at(move: Move) {
  if @current?.move != move {
    @pointer = Pointer { game: session.game, move, is_tap: false }
  }
}

pub fn tap(move: Move) {
  @pointer = Pointer { game: session.game, move, is_tap: true }
}

pub fn leave(move: Move) {
  if @current?.move == move { @pointer = none }
}

pub fn drop_pointer() { @pointer = none }

// Neither then comes back, even in the game that it was made in.
pub fn drop_hint_and_first_tap() {
  @hint = none
  if @current?.is_first_tap == true { @pointer = none }
}

pub action ask_for_hint() {
  restart if running

  if not session.is_persons_turn { return }
  game = session.game
  move = await thinking.think(game, :master) else return
  if session.game != game { return }
  @hint = Hint { game, move }
  @pointer = none
}
