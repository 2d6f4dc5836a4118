// The two games of a match. standings.stet adds them up.
part of game

pub fn Game.is_match(self) -> Bool { @leg is not none }

pub fn Game.is_return_game(self) -> Bool { @leg is some(:second(_)) }

// What the opponent and the hint play for.
pub fn Game.goal(self) -> Goal {
  if @is_match() { :dishes } else { :victory }
}

// Game 1 of this match, as it was left. Any game but a return game is its own first.
pub fn Game.first_game(self) -> Game {
  some(:second(moves)) = @leg else return self
  Game { ..self, rival: @rival.map(it => it.on_other_side()), moves, leg: Leg.first }
}

// Nothing happens unless this is game 1 of a match, and it's finished.
pub fn Game.begin_return_game(edit self) {
  spec is_due = old @leg == Leg.first and (old self).tray().is_finished()
  claim if not is_due { identical(self, old self) }
  claim if is_due { @is_return_game() and @first_game() == old self }

  // It starts from exactly the tray that game 1 did, against the same opponent on the other side.
  claim if is_due and @tray() returns now { @moves.is_empty() and now == (old @opening).tray() }
  claim if is_due {
    @rival?.skill == old @rival?.skill and @rival?.side == old @rival?.side.other()
  }

  if @leg != Leg.first or not @tray().is_finished() { return }
  @leg = Leg.second(replace(edit @moves, []))
  @rival = @rival.map(it => it.on_other_side())
}
