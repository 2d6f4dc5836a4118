// The opponent. It tries moves on real trays, so every shade that it judges is an exact fraction.
import random
import ./pool { Pool, Side }
import ./tray { Move, Tray }

part proofs/search

// `depth` is the most moves that it looks ahead, counting both sides'.
pub table Skill | title: Str | depth: Int {
  novice        | "Novice"   | 1
  student       | "Student"  | 2
  master        | "Master"   | 24
}

// The search goes no deeper once it has tried this many trays. Counting trays, and not time, makes
// it play equally well on any machine.
const patience = 400_000

const sealed_worth = 100
const victory_worth = 10_000
const beyond_any_worth = 1_000_000

type Worth = Int where -beyond_any_worth <= it <= beyond_any_worth

// The seed chooses among moves that are equally good. There's no move once the tray is finished.
pub fn choose(tray: Tray, skill: Skill, seed: Int) -> Move? {
  // The opponent never thinks forever.
  claim terminates
  claim never panics except ["deep recursion"]
  claim (result is none) == tray.is_finished()
  claim if result is some(move) { tray.allows(move) }

  var moves = tray.moves()
  if moves.is_empty() { return none }
  var shuffler = random.new(seed)
  shuffler.shuffle(edit moves)

  // It deepens by whole rounds, since a search that stops before a reply is too hopeful.
  var search = Search { trays_left: patience }
  for depth in min(skill.depth, 2)..=skill.depth by 2 {
    invariant moves.all(move => tray.allows(move))

    best = search.find_best(tray, moves, depth)
    if search.trays_left == 0 { break }
    moves.swap(0, best)
  }

  moves[0]
}

type Search { trays_left: Size }

fn Search.spend(edit self, trays: Size) { @trays_left = max(0, @trays_left - trays) }

fn Search.find_best(edit self, tray: Tray, moves: [Move], depth: Int) -> Int {
  require depth >= 1

  var best = 0, best_worth: Worth = -beyond_any_worth
  for index, move in moves {
    worth = -@look_ahead(tray.after(move), depth - 1, -beyond_any_worth, -best_worth)
    if worth > best_worth { (best, best_worth) = (index, worth) }
  }

  best
}

// What a tray is worth to the side that's to move, kept between `floor` and `ceiling`. This is
// negamax with alpha-beta pruning. Its answer means nothing if it runs out of trays.
fn Search.look_ahead(edit self, tray: Tray, depth: Int, floor: Worth, ceiling: Worth) -> Worth {
  require depth >= 0

  if depth == 0 or @trays_left == 0 or tray.is_finished() { return judge(tray) }

  var best = floor
  for move in @likeliest_first(tray, depth) {
    @spend(1)
    best = max(best, -@look_ahead(tray.after(move), depth - 1, -ceiling, -best))
    if best >= ceiling { return ceiling }
  }

  best
}

// Trying good moves first prunes more. For the last move, sorting would cost more than it saves.
fn Search.likeliest_first(edit self, tray: Tray, depth: Int) -> List<Move> {
  moves = tray.moves()
  if depth == 1 { return moves }
  @spend(moves.size)
  moves.map(move => (judge(tray.after(move)), move)).sorted_by(it => it.0).map(it => it.1)
}

// What a tray is worth to the side that's to move, without looking ahead.
fn judge(tray: Tray) -> Int {
  claim result == true_worth(tray)

  // No hope outweighs a win, and no fear outweighs a loss.
  claim (result >= victory_worth) == (tray.winner() == tray.turn)
  claim (result <= -victory_worth) == (tray.winner() == tray.turn.other())

  proof worths_add_up(tray)
  worth = tray.total(pool => worth_to(tray.turn, pool))
  if tray.is_finished() { worth + worth.clamp(-1, 1) * victory_worth } else { worth }
}

// How many more sealed dishes are this side's than the other's, by their exact shades.
spec fn margin(tray: Tray, side: Side) -> Int {
  tray.dishes_owned(side) - tray.dishes_owned(side.other())
}

// Each sealed dish counts alike for its true owner. Only the unsealed pools are guessed at.
spec fn true_worth(tray: Tray) -> Int {
  lead = margin(tray, tray.turn)
  if tray.is_finished() {
    return lead * sealed_worth + max(-1, min(lead, 1)) * victory_worth
  }

  lead * sealed_worth + tray.all_pools().sum(pool => prospect(tray.turn, pool))
}

spec fn prospect(side: Side, pool: Pool) -> Int {
  if pool.is_sealed() or pool.ink == pool.water { return 0 }
  if (pool.ink > pool.water) == (side == :black) { promise(pool) } else { -promise(pool) }
}

fn worth_to(side: Side, pool: Pool) -> Int {
  // A sealed dish counts in full for its true owner, however narrow the lead.
  spec own_lead = if side == :black { pool.ink - pool.water } else { pool.water - pool.ink }
  claim (result > 0) == (own_lead > 0) and (result < 0) == (own_lead < 0)
  claim if pool.is_sealed() and own_lead != 0 { result.abs() == pool.dishes * sealed_worth }

  leader = pool.leader() else return 0
  worth = if pool.is_sealed() { pool.dishes * sealed_worth } else { promise(pool) }
  if leader == side { worth } else { -worth }
}

// An unsealed pool is safer with a wider lead, and what it has to spare can tip its neighbors.
fn promise(pool: Pool) -> Int {
  lead = (pool.ink - pool.water).abs()
  pool.dishes * safety(lead) + lead * 10
}

table safety(lead: Int) -> Int {
  1    => 55
  2    => 80
  else => 85
}
