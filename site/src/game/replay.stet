// A game's trays, which are worked out from its opening and its moves.
part of game

fn Opening.tray(self) -> Tray {
  match self {
    :dealt(shape, seed) => deal(shape, seed)
    :study(study) => study.tray()
  }
}

// The tray that the first `count` moves lead to.
spec fn tray_at(first: Tray, moves: [Move], count: Int) -> Tray {
  require 0 <= count <= moves.size

  if count == 0 { first } else { tray_at(first, moves, count - 1).after(moves[count - 1]) }
}

// The rules allow the first `count` moves, and refuse any next one.
spec fn stops_at(first: Tray, moves: [Move], count: Int) -> Bool {
  0 <= count <= moves.size
    and every at in 0..count { tray_at(first, moves, at).allows(moves[at]) }
    and (count == moves.size or not tray_at(first, moves, count).allows(moves[count]))
}

spec fn pours_by(side: Side, turns: [Turn]) -> Int {
  turns.count(turn => turn.tray.turn == side and turn.move is :pour(_))
}

// A move that the rules refuse, as one in a damaged save might be, ends the list.
pub fn Game.turns(self) -> List<Turn> {
  claim stops_at(@opening.tray(), @moves, result.size)
  claim every at, turn in result {
    turn.move == @moves[at] and turn.tray == tray_at(@opening.tray(), @moves, at)
  }

  var turns = List<Turn>(), tray = @opening.tray()
  spec first = tray
  for done, move in @moves {
    invariant turns.size == done and tray == tray_at(first, @moves, done)
    invariant every at, turn in turns {
      turn.move == @moves[at] and turn.tray == tray_at(first, @moves, at)
    }

    invariant every at in 0..done { tray_at(first, @moves, at).allows(@moves[at]) }

    turn = Turn { tray, move }
    if not tray.play(move) { break }
    turns.push(turn)
  }

  turns
}

pub fn Game.tray(self) -> Tray {
  claim result == tray_at(@opening.tray(), @moves, @turns().size)

  // The tray holds what was dealt and what has been poured, however it has been mixed.
  claim result.ink() == @opening.tray().ink() + pours_by(:black, @turns())
  claim result.water() == @opening.tray().water() + pours_by(:clear, @turns())

  // A dish that was sealed at any point of the game is still as it was.
  claim every turn in @turns() { result.keeps_seals_of(turn.tray) }

  turns = @turns()
  proof replay_keeps_the_rules(@opening.tray(), @moves, turns)
  if turns.last() is some(turn) { turn.next() } else { @opening.tray() }
}
