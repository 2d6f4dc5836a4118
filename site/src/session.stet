// The game that's on the table.
import ./game { Game }

pub var game = Game { shape: :star, seed: 1, rival: none }
pub live tray = @game.tray()
pub live layout = @game.layout()
