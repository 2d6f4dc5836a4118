// A game is how it began and the moves since. Its trays are always worked out again by the rules.
import json { Json }
import ./deal { Shape, deal }
import ./layout { Layout }
import ./pool { Side }
import ./search { Goal, Skill }
import ./study { Study }
import ./tray { Move, Tray }
import ./turn { Turn }

part proofs/game

pub type Opening = dealt(shape: Shape, seed: u32) | study(Study)

// The page plays this side.
pub data Rival { side: Side, skill: Skill }

fn Rival.on_other_side(self) -> Rival { Rival { ..self, side: @side.other() } }

// Which game of a match this is. The second keeps the moves of the first, which share its opening.
pub type Leg = first | second(first_moves: List<Move>)

// With no rival, two people take turns at one screen. With no leg, it isn't part of a match.
pub data Game { opening: Opening, rival: Rival?, moves: List<Move> = [], leg: Leg? = none }
Game is Json

// So the rules below hold across a reload too.
pub proof fn a_save_reads_back(game: Game) {
  claim json.try_decode<Game>(json.encode(game)) == game
}

pub fn Game.study(self) -> Study? {
  if @opening is :study(study) { study } else { none }
}

pub fn Game.layout(self) -> Layout {
  match @opening {
    :dealt(shape, _) => shape.layout()
    :study(study) => study.layout()
  }
}

fn Opening.tray(self) -> Tray {
  match self {
    :dealt(shape, seed) => deal(shape, seed)
    :study(study) => study.tray()
  }
}

// The tray that the first `count` moves lead to.
spec fn tray_at(first: Tray, moves: [Move], count: Int) -> Tray {
  require 0 <= count <= moves.size

  if count == 0 { first } else { tray_at(first, moves, count - 1).after(moves[count - 1]) }
}

// The rules allow the first `count` moves, and refuse any next one.
spec fn stops_at(first: Tray, moves: [Move], count: Int) -> Bool {
  0 <= count <= moves.size
    and every at in 0..count { tray_at(first, moves, at).allows(moves[at]) }
    and (count == moves.size or not tray_at(first, moves, count).allows(moves[count]))
}

spec fn pours_by(side: Side, turns: [Turn]) -> Int {
  turns.count(turn => turn.tray.turn == side and turn.move is :pour(_))
}

// A move that the rules refuse, as one in a damaged save might be, ends the list.
pub fn Game.turns(self) -> List<Turn> {
  claim stops_at(@opening.tray(), @moves, result.size)
  claim every at, turn in result {
    turn.move == @moves[at] and turn.tray == tray_at(@opening.tray(), @moves, at)
  }

  var turns = List<Turn>(), tray = @opening.tray()
  spec first = tray
  for done, move in @moves {
    invariant turns.size == done and tray == tray_at(first, @moves, done)
    invariant every at, turn in turns {
      turn.move == @moves[at] and turn.tray == tray_at(first, @moves, at)
    }

    invariant every at in 0..done { tray_at(first, @moves, at).allows(@moves[at]) }

    turn = Turn { tray, move }
    if not tray.play(move) { break }
    turns.push(turn)
  }

  turns
}

pub fn Game.tray(self) -> Tray {
  claim result == tray_at(@opening.tray(), @moves, @turns().size)

  // The tray holds what was dealt and what has been poured, however it has been mixed.
  claim result.ink() == @opening.tray().ink() + pours_by(:black, @turns())
  claim result.water() == @opening.tray().water() + pours_by(:clear, @turns())

  // A dish that was sealed at any point of the game is still as it was.
  claim every turn in @turns() { result.keeps_seals_of(turn.tray) }

  turns = @turns()
  proof replay_keeps_the_rules(@opening.tray(), @moves, turns)
  if turns.last() is some(turn) { turn.next() } else { @opening.tray() }
}

pub fn Game.is_rival(self, side: Side) -> Bool { @rival?.side == side }

// The move is ignored if it isn't allowed, or if it isn't this side's turn.
pub fn Game.play(edit self, side: Side, move: Move) {
  spec before = (old self).tray()
  spec is_fair = before.turn == side and before.allows(move)
  claim identical(self, Game { ..old self, moves: @moves })
  claim if old @is_return_game() { @first_game() == (old self).first_game() }
  claim if not is_fair { identical(self, old self) }
  claim if is_fair and @tray() returns now {
    now == before.after(move) and now.keeps_seals_of(before)
  }

  tray = @tray()
  if tray.turn != side or not tray.allows(move) { return }
  made = @turns().size
  @moves.truncate(made)
  @moves.push(move)
  proof same_start(@opening.tray(), old @moves, @moves, made)
}

// Takes back a person's last move, and the rival's reply if there was one.
pub fn Game.take_back(edit self) {
  spec own_turn = (old self).turns().last_where(turn => old @rival?.side != turn.tray.turn)
  claim identical(self, Game { ..old self, moves: @moves })
  claim if old @is_return_game() { @first_game() == (old self).first_game() }
  claim if own_turn is none { identical(self, old self) }
  claim if own_turn is some(turn) and @opening.tray() returns _ and @tray() returns now {
    now == turn.tray
  }

  index = @last_own_move() else return
  @moves.truncate(index)
  proof same_start(@opening.tray(), old @moves, @moves, index)
}

pub fn Game.can_take_back(self) -> Bool { @last_own_move() is not none }

// The person takes over the rival's side, with the moves that were made on it, and gives up theirs.
pub fn Game.swap_sides(edit self) {
  spec is_allowed = (old self).can_swap_sides()
  claim if not is_allowed { identical(self, old self) }
  claim if is_allowed { @rival?.side == (old self).tray().turn }
  claim @rival?.skill == old @rival?.skill

  // No dish changes, nor any move that was made, nor the side that's to move.
  claim identical(self, Game { ..old self, rival: @rival })
  claim if (old self).tray() returns before { @tray() == before and @turns() == (old self).turns() }

  // Nobody is handed the other's result in game 1, or loses the warning that guards their play.
  claim if old @is_return_game() { @first_game() == (old self).first_game() }
  claim if (old self).is_under_way() returns true { @is_under_way() }

  if @can_swap_sides() { @rival = @rival.map(it => it.on_other_side()) }
}

// Game 2 of a match has no swap, since each player's total needs the side that they lacked in
// game 1.
pub fn Game.can_swap_sides(self) -> Bool {
  spec is_own_turn = @rival?.side == @tray().turn.other() and not @tray().is_finished()
  claim result == (is_own_turn and @opening is :dealt(_, _) and @leg is not some(:second(_)))

  if @rival is none or @study() is not none or @is_return_game() { return false }
  tray = @tray()
  not tray.is_finished() and not @is_rival(tray.turn)
}

// Whether a person would lose any play if another game replaced this one.
pub fn Game.is_under_way(self) -> Bool {
  spec has_own_move = any turn in @turns() { @rival?.side != turn.tray.turn }
  claim if @leg is none { result == (has_own_move and not @tray().is_finished()) }

  // A match is at stake from a person's first move until the end of its second game.
  claim if @leg is some(:first) { result == has_own_move }
  claim if @is_return_game() { result == not @tray().is_finished() }

  match @leg {
    none => @can_take_back() and not @tray().is_finished()
    some(:first) => @can_take_back()
    some(:second(_)) => not @tray().is_finished()
  }
}

fn Game.last_own_move(self) -> Int? {
  @turns().find_last_where(turn => not @is_rival(turn.tray.turn))
}

// What the opponent and the hint play for.
pub fn Game.goal(self) -> Goal {
  if @leg is none { :victory } else { :dishes }
}

pub fn Game.is_return_game(self) -> Bool { @leg is some(:second(_)) }

// Game 1 of this match, as it was left. Any game but a return game is its own first.
pub fn Game.first_game(self) -> Game {
  some(:second(moves)) = @leg else return self
  Game { ..self, rival: @rival.map(it => it.on_other_side()), moves, leg: Leg.first }
}

// Nothing happens unless this is game 1 of a match, and it's finished.
pub fn Game.begin_return_game(edit self) {
  spec is_due = old @leg == Leg.first and (old self).tray().is_finished()
  claim if not is_due { identical(self, old self) }
  claim if is_due { @is_return_game() and @first_game() == old self }

  // It starts from exactly the tray that game 1 did, against the same opponent on the other side.
  claim if is_due and @tray() returns now { @moves.is_empty() and now == (old @opening).tray() }
  claim if is_due {
    @rival?.skill == old @rival?.skill and @rival?.side == old @rival?.side.other()
  }

  if @leg != Leg.first or not @tray().is_finished() { return }
  @leg = Leg.second(replace(edit @moves, []))
  @rival = @rival.map(it => it.on_other_side())
}

// The game that a save opens as. Only damage can put a study in a match, or leave game 1 unfinished
// behind game 2.
pub fn Game.mended(self) -> Game {
  claim if @leg is none { result == self }
  claim if @study() is not none { result == Game { ..self, leg: none } }
  claim if @study() is none and @first_game().tray() returns first {
    result == (if first.is_finished() { self } else { @first_game() })
  }

  if @study() is not none { return Game { ..self, leg: none } }
  if @is_return_game() and not @first_game().tray().is_finished() { @first_game() } else { self }
}
