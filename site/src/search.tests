import ./deal { Shape, deal }
import ./helpers { blossom, close_ending, move_on, played, pond_ending, star_ending }
import ./study { can_win }
import ./tray { allowed_moves, line }
import ./turn { Turn }
import ./words

// This goes dish by dish, and shares no code with `judge`.
fn plain_judgment(tray: Tray, goal: Goal) -> Int {
  var for_black = 0, is_over = true
  for dish in 0..tray.dish_count() {
    Pool { ink, water, dishes } = tray.pool(dish)
    (sign, lead) = ((ink - water).clamp(-1, 1), (ink - water).abs())
    if ink + water == 5 * dishes {
      for_black += sign * 100
      continue
    }

    is_over = false
    for_black += sign * [0, 55, 80, 85][min(lead, 3)]
    if tray.dishes_with(dish)[0] == dish { for_black += sign * lead * 10 }
  }

  if is_over and goal == :victory { for_black += for_black.clamp(-1, 1) * 10_000 }
  if tray.turn == :black { for_black } else { -for_black }
}

test "every tray of a game is judged as it would be dish by dish" (shape: Shape, seed: u32) {
  var tray = deal(shape, seed), chance = random.new(seed)
  while chance.choice(allowed_moves(tray)) is some(move) {
    tray = tray.after(move)
    for goal in Goal.all { expect judge(tray, goal) == plain_judgment(tray, goal) }
  }
}

// This tries every dish and every channel, and prunes nothing.
fn plain_worth(tray: Tray, depth: Int, goal: Goal) -> Int {
  if depth == 0 or tray.is_finished() { return plain_judgment(tray, goal) }
  allowed_moves(tray).map(move => -plain_worth(tray.after(move), depth - 1, goal)).max()
    else panic("no move")
}

test "pruning and skipping like moves never lose the best one" (seed: u8, picks: [u8; 5]) {
  set_time_limit(120s)
  var tray = deal(:blossom, seed)
  for pick in picks {
    moves = tray.moves()
    tray = tray.after(moves[Int(pick) % moves.size])
  }

  for goal in Goal.all {
    var search = Search { trays_left: patience }
    best = tray.moves()[search.find_best(tray, tray.moves(), 3, goal)]
    expect -plain_worth(tray.after(best), 2, goal) == plain_worth(tray, 3, goal)
  }
}

test "it seals the dish that hangs in the balance, and not one that's lost or safe" {
  tray = line([(1, 3), (5, 0), (2, 2), (0, 5), (3, 1)], turn: each(Side.black, Side.clear))
  expect choose(tray, each(Skill.novice, Skill.student, Skill.master), each(0..4))
    == move_on(tray, "C")
}

// So `a_sure_win_is_never_missed` speaks of a real choice.
test "of two moves that leave just one reply, one can win and the other lose" {
  tray = line([(1, 3), (5, 0), (2, 2)])
  expect played(tray, "C A").winner() == Side.black
  expect played(tray, "A C").winner() == Side.clear
  expect choose(tray, :student, each(0..4)) == move_on(tray, "C")
}

expect choose(line([(5, 0)]), :master, 0) is none

test "it has a move until the last dish is sealed, on every tray" (shape: Shape, seed: u32) {
  var tray = deal(shape, seed)
  while choose(tray, if tray.turn == :black { :novice } else { :student }, seed) is some(move) {
    expect tray.play(move)
  }

  expect tray.dishes().all(dish => tray.pool(dish).is_sealed())
}

fn winner_between(black: Skill, clear: Skill, seed: Int) -> Side {
  var tray = deal(:star, seed)
  while choose(tray, if tray.turn == :black { black } else { clear }, seed) is some(move) {
    tray = tray.after(move)
  }

  expect tray.is_finished() and tray.score(Side.black) != tray.score(Side.clear)
  if tray.score(Side.black) > tray.score(Side.clear) { :black } else { :clear }
}

test "no game is drawn, and the student usually beats the novice from either side" {
  seeds = List.filled_by(20, it => it)
  expect seeds.count(seed => winner_between(:student, :novice, seed) == :black) > 12
  expect seeds.count(seed => winner_between(:novice, :student, seed) == :clear) > 12
}

test "on the Star and the Pond, the Master finds the only win, which the Student misses" {
  (game, scores, win) =
    each((star_ending(), (3, 6), "Open K–L"), (pond_ending(), (6, 9), "Open H–I"))
  tray = game.tray()
  expect tray.turn == :black and (tray.score(Side.black), tray.score(Side.clear)) == scores

  var known = Map<Tray, Bool>()
  winning = allowed_moves(tray).filter(move => can_win(tray.after(move), :black, edit known))
  expect winning.map(move => words.move_name(Turn { tray, move })) == [win]
  expect choose(tray, :master, game.moves.size) == winning[0]
  expect choose(tray, :student, game.moves.size) != winning[0]
}

// `choose` claims that the Master deepens until it runs out of trays. A game is widest at its
// start.
test "the Master has the patience to look four moves ahead, from the start of every tray" {
  set_time_limit(120s)
  (seed, goal) = (each(0..4), each(Goal.victory, Goal.dishes))
  var tray = deal(each(Shape.blossom, Shape.star, Shape.pond), seed)
  for made in 0..3 {
    var moves = tray.moves(), shuffler = random.new(made), search = Search { trays_left: patience }
    shuffler.shuffle(edit moves)
    for depth in [2, 4] { moves.swap(0, search.find_best(tray, moves, depth, goal)) }
    expect search.trays_left > 0
    tray = tray.after(moves[0])
  }
}

// Each move of a game between two opponents, who are seeded as the page seeds them.
fn game_between(black: Skill, clear: Skill, shape: Shape, seed: Int) -> Text {
  var tray = deal(shape, seed), moves = List<Text>()
  while choose(tray, if tray.turn == :black { black } else { clear }, moves.size) is some(move) {
    moves.push(words.move_name(Turn { tray, move }).cut_last(' ').1 else panic("no dish"))
    tray = tray.after(move)
  }

  moves.join(" ")
}

// These were recorded before there were matches.
test "in one game, each opponent makes the moves that it always has" {
  set_time_limit(120s)
  expect game_between(:student, :student, :blossom, 42)
    == "E–G D–F D E B–E B B B B A–D A–C A B A A A A–B A A"
  expect game_between(:novice, :master, :blossom, 42)
    == "E–G D–F B D E E D E E A–D A E A A–C A–B A A A"
  expect game_between(:master, :student, :blossom, 42)
    == "G F D E D A C–F C F–G C E–G C B–E B B B B"
  expect game_between(:master, :master, :blossom, 7) == "A C D–F D A–D E–G A–B A A A E A A E E A C"
  expect game_between(:novice, :student, :star, 1)
    == "B–C A–C A–D D–E F–J F G–K B–F A A A A A A A A A A K–M A I I G–H G G G G G G G G G L"
  expect game_between(:student, :novice, :pond, 1)
    == "O I–J H–M G–L N–Q A–E O R R N M–N G–K F A C B–C G G G G A E–I B E–F H–I F–G A–D K–P P–S "
      + "A–B A A A A A A A A A A A A A A A A A A A A"
}

test "the Student gives away three dishes to put off a loss, but not when it plays for dishes" {
  tray = blossom(42, close_ending).tray()
  expect choose(tray, :student, 16, :victory) == move_on(tray, "A–B")
  expect choose(tray, :student, 16, :dishes) is some(:pour(_))
}

// The lead in dishes that the side to move ends with, if both sides play every line to its end.
fn final_lead(tray: Tray, edit known: Map<Tray, Int>) -> Int {
  if tray.is_finished() { return tray.score(tray.turn) - tray.score(tray.turn.other()) }
  if known.get(tray) is some(lead) { return lead }
  lead = allowed_moves(tray).map(move => -final_lead(tray.after(move), edit known)).max()
    else panic("no move")
  known[tray] = lead
  lead
}

test "playing for dishes, the Master gets as many from an ending as can be had" (seed: u32) {
  set_time_limit(120s)
  var tray = deal(:blossom, seed), chance = random.new(seed), known = Map<Tray, Int>()
  while tray.total(pool => pool.room()) > 6 {
    tray = tray.after(chance.choice(allowed_moves(tray)) else panic("no move"))
  }

  while choose(tray, :master, seed, :dishes) is some(move) {
    expect -final_lead(tray.after(move), edit known) == final_lead(tray, edit known)
    tray = tray.after(move)
  }
}
