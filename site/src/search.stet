// The opponent. It tries moves on real trays, so every shade that it judges is an exact fraction.
import random
import ./pool { Pool, Side }
import ./tray { Move, Tray }

part best_play
part proofs/search

// `depth` is the most moves that it looks ahead, counting both sides'.
pub table Skill | title: Str | depth: Int {
  novice        | "Novice"   | 1
  student       | "Student"  | 2
  master        | "Master"   | 24
}

// What it plays for. In a match every dish counts alike, and winning a game counts for no more.
pub type Goal = victory | dishes

// The search goes no deeper once it has tried this many trays. Counting trays, and not time, makes
// it play equally well on any machine.
const patience = 400_000

// That's always enough to see a reply, among this many dishes and channels. The Pond has 61.
const most_moves = 600

const sealed_worth = 100
const victory_worth = 10_000
const beyond_any_worth = 1_000_000

type Worth = Int where -beyond_any_worth <= it <= beyond_any_worth

// The seed chooses among moves that are equally good. There's no move once the tray is finished.
pub fn choose(tray: Tray, skill: Skill, seed: Int, goal: Goal = :victory) -> Move? {
  // The opponent never thinks forever.
  claim terminates
  claim never panics except ["deep recursion"]
  claim (result is none) == tray.is_finished()
  claim if result is some(move) { tray.allows(move) }

  // Its move is the best of all that are allowed, by true fractions, as far as it looks.
  claim if result is some(move) and is_searchable(tray) {
    match skill {
      :novice => is_best(tray, move, 1, goal)
      :student => is_best(tray, move, 2, goal)
      :master => any depth in 2..=24 { is_best(tray, move, depth, goal) }
    }
  }

  // Whatever the tray's size, only running out of trays stops the Master from looking further.
  claim if skill == :master and result is some(move) and is_searchable(tray) {
    is_best(tray, move, 24, goal)
      or any Search.find_best(search, _, _, depth, _) returned _ {
        search.trays_left == 0 and is_best(tray, move, depth - 2, goal)
      }
  }

  var moves = tray.moves()
  if moves.is_empty() { return none }
  var shuffler = random.new(seed)
  shuffler.shuffle(edit moves)

  // It deepens by whole rounds, since a search that stops before a reply is too hopeful.
  var search = Search { trays_left: patience }
  spec var reached = 0
  for depth in min(skill.depth, 2)..=skill.depth by 2 {
    invariant covers(tray, moves) and 1 <= moves.size <= move_count(tray)

    // After each whole round, the first move is the best at that depth.
    invariant if depth == min(skill.depth, 2) {
      search.trays_left == patience
    } else {
      min(skill.depth, 2) <= reached <= skill.depth and is_best(tray, moves[0], reached, goal)
    }

    best = search.find_best(tray, moves, depth, goal)
    prove last Search.find_best(left, _, _, round, _) returned _
      and left.trays_left == search.trays_left
      and round == depth
    if search.trays_left == 0 { break }
    proof best_listed_is_best(tray, moves, moves[best], depth, goal)
    moves.swap(0, best)
    spec reached = depth
  }

  moves[0]
}

// In one game, the Student never lets slip a win that no reply could stop. This doesn't depend on
// what it takes a tray to be worth.
pub proof fn a_sure_win_is_never_missed(tray: Tray, seed: Int, winning: Move) {
  require is_searchable(tray), is_sure_win(tray, winning)
  claim if choose(tray, :student, seed, :victory) returns some(move) { is_sure_win(tray, move) }

  if choose(tray, :student, seed, :victory) returns some(move) {
    sure_wins_gain_most(tray, winning)
    sure_wins_gain_most(tray, move)
  }
}

type Search { trays_left: Size }

fn Search.spend(edit self, trays: Size) { @trays_left = max(0, @trays_left - trays) }

fn Search.find_best(edit self, tray: Tray, moves: [Move], depth: Int, goal: Goal) -> Int {
  require depth >= 1, moves.size >= 1
  claim 0 <= result < moves.size
  claim if @trays_left > 0 {
    every move in moves {
      gain(tray, move, depth, goal) <= gain(tray, moves[result], depth, goal)
    }
  }

  // So the first round never runs out of trays.
  claim if depth <= 2 and is_searchable(tray) {
    @trays_left >= old @trays_left - moves.size * most_moves
  }

  var best = 0, best_worth: Worth = -beyond_any_worth
  for index, move in moves {
    invariant if index == 0 { best_worth == -beyond_any_worth }
    invariant if @trays_left > 0 and index > 0 {
      best_worth == gain(tray, moves[best], depth, goal)
    }

    // A move that was cut off is no better than the best so far.
    invariant if @trays_left > 0 {
      every tried in moves[..index] { gain(tray, tried, depth, goal) <= best_worth }
    }

    invariant if depth <= 2 and is_searchable(tray) {
      @trays_left >= old @trays_left - index * most_moves
    }

    worth = -@look_ahead(tray.after(move), depth - 1, -beyond_any_worth, -best_worth, goal)
    proof outlook_is_bounded(tray.after(move), depth - 1, goal)
    if worth > best_worth { (best, best_worth) = (index, worth) }
  }

  best
}

// What a tray is worth to the side that's to move, kept between `floor` and `ceiling`. This is
// negamax with alpha-beta pruning. Its answer means nothing if it runs out of trays.
fn Search.look_ahead(
  edit self,
  tray: Tray,
  depth: Int,
  floor: Worth,
  ceiling: Worth,
  goal: Goal,
) -> Worth {
  require depth >= 0
  claim @trays_left <= old @trays_left
  claim if @trays_left > 0 {
    kept(result, floor, ceiling) == kept(outlook(tray, depth, goal), floor, ceiling)
  }

  claim if depth == 0 { @trays_left == old @trays_left }
  claim if depth == 1 { @trays_left >= old @trays_left - move_count(tray) }

  if depth == 0 or @trays_left == 0 or tray.is_finished() { return judge(tray, goal) }

  var best = floor
  moves = @likeliest_first(tray, depth, goal)
  proof listed_moves_are_enough(tray, moves, depth, goal)
  for tried, move in moves {
    invariant if depth == 1 { @trays_left >= old @trays_left - tried }
    invariant if @trays_left > 0 and floor < ceiling {
      best < ceiling
        and best <= max(floor, outlook(tray, depth, goal))
        and every earlier in moves[..tried] { gain(tray, earlier, depth, goal) <= best }
    }

    @spend(1)
    best = max(best, -@look_ahead(tray.after(move), depth - 1, -ceiling, -best, goal))
    if best >= ceiling { return ceiling }
  }

  best
}

// Trying good moves first prunes more. For the last move, sorting would cost more than it saves.
fn Search.likeliest_first(edit self, tray: Tray, depth: Int, goal: Goal) -> List<Move> {
  claim covers(tray, result) and result.size <= move_count(tray)

  moves = tray.moves()
  if depth == 1 { return moves }
  @spend(moves.size)
  moves.map(move => (judge(tray.after(move), goal), move)).sorted_by(it => it.0).map(it => it.1)
}

// What a tray is worth to the side that's to move, without looking ahead.
fn judge(tray: Tray, goal: Goal) -> Int {
  claim result == true_worth(tray, goal)

  // In one game, no hope outweighs a win, and no fear outweighs a loss.
  claim if goal == :victory {
    (result >= victory_worth) == (tray.winner() == tray.turn)
      and (result <= -victory_worth) == (tray.winner() == tray.turn.other())
  }

  // In a match, a finished tray is worth its dishes and nothing more, whoever has won it.
  claim if goal == :dishes and tray.is_finished() {
    result == margin(tray, tray.turn) * sealed_worth
  }

  proof worths_add_up(tray)
  worth = tray.total(pool => worth_to(tray.turn, pool))
  if goal == :dishes or not tray.is_finished() { return worth }
  worth + worth.clamp(-1, 1) * victory_worth
}

fn worth_to(side: Side, pool: Pool) -> Int {
  // A sealed dish counts in full for its true owner, however narrow the lead.
  spec own_lead = if side == :black { pool.ink - pool.water } else { pool.water - pool.ink }
  claim (result > 0) == (own_lead > 0) and (result < 0) == (own_lead < 0)
  claim if pool.is_sealed() and own_lead != 0 { result.abs() == pool.dishes * sealed_worth }

  leader = pool.leader() else return 0
  worth = if pool.is_sealed() { pool.dishes * sealed_worth } else { promise(pool) }
  if leader == side { worth } else { -worth }
}

// An unsealed pool is safer with a wider lead, and what it has to spare can tip its neighbors.
fn promise(pool: Pool) -> Int {
  lead = (pool.ink - pool.water).abs()
  pool.dishes * safety(lead) + lead * 10
}

table safety(lead: Int) -> Int {
  1    => 55
  2    => 80
  else => 85
}
