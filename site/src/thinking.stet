// Asks the search for a move, for the rival or for a hint.
import worker
import ./game { Game }
import ./search { Goal, Skill }
import ./tray { Move, Tray }

// The longest that the page waits for the worker's script.
const script_wait = 3s

// All that the search is told, which is the same wherever it runs.
type Question { tray: Tray, skill: Skill, seed: Int, goal: Goal }

fn Question.answer(self) -> Move? { search.choose(@tray, @skill, @seed, @goal) }

// The search runs in a worker, so that the clouds keep moving, unless none loads in time.
pub fn think(game: Game, skill: Skill) -> Move? {
  question = Question { tray: game.tray(), skill, seed: game.moves.size, goal: game.goal() }
  if await has_worker() {
    if await worker.run(() => question.answer()) is some(answer) { return answer }
  }

  question.answer()
}

// An empty job waits only for the script, and leaves its worker ready for the search. It's sent
// each time, since a search that's called off takes its worker with it.
fn has_worker() -> Bool {
  await race(
    () => await worker.run(() => true) else false,
    () => {
      await sleep(script_wait)
      false
    },
  )
}
