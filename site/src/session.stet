// The game that's on the table. The browser keeps it, and every tab shows the same one.
import storage
import ./game { Game }
import ./tray { Move }
import ./turn

live saved = storage.slot("game", Game { shape: :star, seed: 1, rival: none })

pub live game = @saved.value
pub live tray = @game.tray()
pub live turns = @game.turns()
pub live layout = @game.layout()
pub live best_mixes = turn.best_mixes(@tray)

pub fn can_play(move: Move) -> Bool { @tray.allows(move) }

// A move is dropped if another tab has changed the game that it was meant for.
pub fn play(move: Move) {
  (seen, side) = (@game, @tray.turn)
  @saved.change(it => if it == seen { it.play(side, move) })
}
