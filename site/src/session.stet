// The game that's on the table. The browser keeps it, and every tab shows the same one.
import storage
import ./deal { Shape }
import ./game { Game, Leg, Rival }
import ./study { Study }
import ./thinking
import ./tray { Move }
import ./turn

const first_visit = Game {
  opening: :dealt(:star, 1),
  rival: Rival { side: :clear, skill: :novice },
}

// The rival lets the last move settle before it answers.
const pause = 1200ms

live saved = storage.slot("game", first_visit)

pub live game = @saved.value.mended()
pub live tray = @game.tray()
pub live turns = @game.turns()
pub live layout = @game.layout()
pub live best_mixes = if @is_rivals_turn { List<Int>() } else { turn.best_mixes(@tray) }
pub live is_rivals_turn = not @tray.is_finished() and @game.is_rival(@tray.turn)
pub live is_persons_turn = not @tray.is_finished() and not @is_rivals_turn

pub fn can_play(move: Move) -> Bool { @is_persons_turn and @tray.allows(move) }

pub fn play(move: Move) {
  if can_play(move) { play_in(@game, move) }
}

fn play_in(seen: Game, move: Move) { change(seen, it => it.play(seen.tray().turn, move)) }

pub fn take_back() { change(@game, it => it.take_back()) }
pub fn swap_sides() { change(@game, it => it.swap_sides()) }
pub fn begin_return_game() { change(@game, it => it.begin_return_game()) }

pub fn deal_afresh(shape: Shape, rival: Rival?, is_match: Bool = false) {
  leg = if is_match { some(Leg.first) } else { none }
  save_over(@game, Game { opening: :dealt(shape, u32(Random.below(1 << 32))), rival, leg })
}

pub fn begin_study(study: Study) {
  rival = Rival { side: study.side.other(), skill: :master }
  save_over(@game, Game { opening: :study(study), rival })
}

// Makes a change to a copy of the game that was seen, and saves that.
fn change(seen: Game, make_change: fn(edit Game)) {
  var next = seen
  make_change(edit next)
  save_over(seen, next)
}

// Nothing happens if the game that was seen has changed meanwhile, as it may in another tab.
fn save_over(take seen: Game, take next: Game) {
  @saved.change(it => if it.mended() == seen { it = copy next })
}

task answer {
  run while @is_rivals_turn
  restart on @game

  seen = @game
  rival = seen.rival else return
  ready_at = Clock.monotonic() + pause
  move = await thinking.think(seen, rival.skill) else return
  await sleep(max(0s, ready_at - Clock.monotonic()))
  play_in(seen, move)
}
