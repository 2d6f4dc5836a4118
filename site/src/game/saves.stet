// How a saved game opens, even if it's damaged.
part of game

// So the claims about a game hold across a reload too.
pub proof fn a_save_reads_back(game: Game) {
  claim json.try_decode<Game>(json.encode(game)) == game
}

// The game that a save opens as. Only damage can put a study in a match, or leave game 1 unfinished
// behind game 2.
pub fn Game.mended(self) -> Game {
  claim if @leg is none { result == self }
  claim if @study() is not none { result == Game { ..self, leg: none } }
  claim if @study() is none and @first_game().tray() returns first {
    result == (if first.is_finished() { self } else { @first_game() })
  }

  if @study() is not none { return Game { ..self, leg: none } }
  if @is_return_game() and not @first_game().tray().is_finished() { @first_game() } else { self }
}
