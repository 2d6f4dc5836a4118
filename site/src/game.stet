// A game is how it began and the moves since. Its trays are always worked out again by the rules.
import json { Json }
import ./deal { Shape, deal }
import ./layout { Layout }
import ./pool { Side }
import ./search { Skill }
import ./study { Study }
import ./tray { Move, Tray }
import ./turn { Turn }

pub type Opening = dealt(shape: Shape, seed: u32) | study(Study)

// The page plays this side.
pub data Rival { side: Side, skill: Skill }

// With no rival, two people take turns at one screen.
pub data Game { opening: Opening, rival: Rival?, moves: List<Move> = [] }
Game is Json

pub fn Game.study(self) -> Study? {
  if @opening is :study(study) { study } else { none }
}

pub fn Game.layout(self) -> Layout {
  match @opening {
    :dealt(shape, _) => shape.layout()
    :study(study) => study.layout()
  }
}

fn Game.first_tray(self) -> Tray {
  match @opening {
    :dealt(shape, seed) => deal(shape, seed)
    :study(study) => study.tray()
  }
}

// A move that the rules refuse, as one in a damaged save might be, ends the list.
pub fn Game.turns(self) -> List<Turn> {
  var turns = List<Turn>(), tray = @first_tray()
  for move in @moves {
    turn = Turn { tray, move }
    if not tray.play(move) { break }
    turns.push(turn)
  }

  turns
}

pub fn Game.tray(self) -> Tray { @turns().last().map(turn => turn.next()) else @first_tray() }

pub fn Game.is_rival(self, side: Side) -> Bool { @rival?.side == side }

// The move is ignored if it isn't allowed, or if it isn't this side's turn.
pub fn Game.play(edit self, side: Side, move: Move) {
  tray = @tray()
  if tray.turn != side or not tray.allows(move) { return }
  @moves.truncate(@turns().size)
  @moves.push(move)
}

// Takes back a person's last move, and the rival's reply if there was one.
pub fn Game.take_back(edit self) {
  if @last_own_move() is some(index) { @moves.truncate(index) }
}

pub fn Game.can_take_back(self) -> Bool { @last_own_move() is not none }

fn Game.last_own_move(self) -> Int? {
  @turns().find_last_where(turn => not @is_rival(turn.tray.turn))
}
