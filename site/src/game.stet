// A game is how it began and the moves since. Its trays are always worked out again by the rules.
import json { Json }
import ./deal { Shape, deal }
import ./layout { Layout }
import ./pool { Side }
import ./search { Goal, Skill }
import ./study { Study }
import ./tray { Move, Tray }
import ./turn { Turn }

part game/replay, game/swaps, game/matches, game/saves
part proofs/game

pub type Opening = dealt(shape: Shape, seed: u32) | study(Study)

// The page plays this side.
pub data Rival { side: Side, skill: Skill }

fn Rival.on_other_side(self) -> Rival { Rival { ..self, side: @side.other() } }

// Which game of a match this is. The second keeps the moves of the first, which share its opening.
pub type Leg = first | second(first_moves: List<Move>)

// With no rival, two people take turns at one screen. With no leg, it isn't part of a match.
pub data Game { opening: Opening, rival: Rival?, moves: List<Move> = [], leg: Leg? = none }
Game is Json

pub fn Game.study(self) -> Study? {
  if @opening is :study(study) { study } else { none }
}

pub fn Game.layout(self) -> Layout {
  match @opening {
    :dealt(shape, _) => shape.layout()
    :study(study) => study.layout()
  }
}

pub fn Game.is_rival(self, side: Side) -> Bool { @rival?.side == side }

// The move is ignored if it isn't allowed, or if it isn't this side's turn.
pub fn Game.play(edit self, side: Side, move: Move) {
  spec before = (old self).tray()
  spec is_fair = before.turn == side and before.allows(move)
  claim identical(self, Game { ..old self, moves: @moves })
  claim if old @is_return_game() { @first_game() == (old self).first_game() }
  claim if not is_fair { identical(self, old self) }
  claim if is_fair and @tray() returns now {
    now == before.after(move) and now.keeps_seals_of(before)
  }

  tray = @tray()
  if tray.turn != side or not tray.allows(move) { return }
  made = @turns().size
  @moves.truncate(made)
  @moves.push(move)
  proof same_start(@opening.tray(), old @moves, @moves, made)
}

// Takes back a person's last move, and the rival's reply if there was one.
pub fn Game.take_back(edit self) {
  spec own_turn = (old self).turns().last_where(turn => old @rival?.side != turn.tray.turn)
  claim identical(self, Game { ..old self, moves: @moves })
  claim if old @is_return_game() { @first_game() == (old self).first_game() }
  claim if own_turn is none { identical(self, old self) }
  claim if own_turn is some(turn) and @opening.tray() returns _ and @tray() returns now {
    now == turn.tray
  }

  index = @last_own_move() else return
  @moves.truncate(index)
  proof same_start(@opening.tray(), old @moves, @moves, index)
}

pub fn Game.can_take_back(self) -> Bool { @last_own_move() is not none }

// Whether a person would lose any play if another game replaced this one.
pub fn Game.is_under_way(self) -> Bool {
  spec has_own_move = any turn in @turns() { @rival?.side != turn.tray.turn }
  claim if @leg is none { result == (has_own_move and not @tray().is_finished()) }

  // A match is at stake from a person's first move until the end of its second game.
  claim if @leg is some(:first) { result == has_own_move }
  claim if @is_return_game() { result == not @tray().is_finished() }

  match @leg {
    none => @can_take_back() and not @tray().is_finished()
    some(:first) => @can_take_back()
    some(:second(_)) => not @tray().is_finished()
  }
}

fn Game.last_own_move(self) -> Int? {
  @turns().find_last_where(turn => not @is_rival(turn.tray.turn))
}
