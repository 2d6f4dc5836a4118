// The game that's on the table. The browser keeps it, and every tab shows the same one.
import storage
import worker
import ./deal { Shape }
import ./game { Game, Leg, Rival }
import ./search { Skill }
import ./study { Study }
import ./tray { Move }
import ./turn

// A first visit starts here.
const first_game = Game { opening: :dealt(:star, 1), rival: Rival { side: :clear, skill: :novice } }

// The rival lets the last move settle before it answers.
const pause = 1200ms

// The longest that the page waits for the worker's script.
const script_wait = 3s

live saved = storage.slot("game", first_game)

pub live game = @saved.value.mended()
pub live tray = @game.tray()
pub live turns = @game.turns()
pub live layout = @game.layout()
pub live best_mixes = if @is_rivals_turn { List<Int>() } else { turn.best_mixes(@tray) }
pub live is_rivals_turn = not @tray.is_finished() and @game.is_rival(@tray.turn)
pub live is_persons_turn = not @tray.is_finished() and not @is_rivals_turn

pub fn can_play(move: Move) -> Bool { @is_persons_turn and @tray.allows(move) }

pub fn play(move: Move) {
  if can_play(move) { play_in(@game, move) }
}

// Nothing happens if the game that was seen has changed meanwhile, as it may in another tab.
fn save_over(take seen: Game, take next: Game) {
  @saved.change(it => if it.mended() == seen { it = copy next })
}

fn play_in(seen: Game, move: Move) {
  var next = seen
  next.play(seen.tray().turn, move)
  save_over(seen, next)
}

pub fn take_back() {
  var earlier = @game
  earlier.take_back()
  save_over(@game, earlier)
}

pub fn swap_sides() {
  var next = @game
  next.swap_sides()
  save_over(@game, next)
}

pub fn deal_afresh(shape: Shape, rival: Rival?, is_match: Bool = false) {
  leg = if is_match { some(Leg.first) } else { none }
  save_over(@game, Game { opening: :dealt(shape, u32(Random.below(1 << 32))), rival, leg })
}

pub fn begin_return_game() {
  var next = @game
  next.begin_return_game()
  save_over(@game, next)
}

pub fn begin_study(study: Study) {
  rival = Rival { side: study.side.other(), skill: :master }
  save_over(@game, Game { opening: :study(study), rival })
}

task answer {
  run while @is_rivals_turn
  restart on @game

  seen = @game
  rival = seen.rival else return
  ready_at = Clock.monotonic() + pause
  move = await think(seen, rival.skill) else return
  await sleep(max(0s, ready_at - Clock.monotonic()))
  play_in(seen, move)
}

// The search runs in a worker, so that the clouds keep moving, unless none loads in time.
pub fn think(seen: Game, skill: Skill) -> Move? {
  (position, seed, goal) = (seen.tray(), seen.moves.size, seen.goal())
  if not await has_worker() { return search.choose(position, skill, seed, goal) }
  found = await worker.run(() => search.choose(position, skill, seed, goal))
  found else search.choose(position, skill, seed, goal)
}

// An empty job waits only for the script, and leaves its worker ready for the search. It's sent
// each time, since a search that's called off takes its worker with it.
fn has_worker() -> Bool {
  await race(
    () => await worker.run(() => true) else false,
    () => {
      await sleep(script_wait)
      false
    },
  )
}
