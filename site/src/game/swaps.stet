// Swapping sides with the rival.
part of game

// The person takes over the rival's side, with the moves that were made on it, and gives up theirs.
pub fn Game.swap_sides(edit self) {
  spec is_allowed = (old self).can_swap_sides()
  claim if not is_allowed { identical(self, old self) }
  claim if is_allowed { @rival?.side == (old self).tray().turn }
  claim @rival?.skill == old @rival?.skill

  // No dish changes, nor any move that was made, nor the side that's to move.
  claim identical(self, Game { ..old self, rival: @rival })
  claim if (old self).tray() returns before { @tray() == before and @turns() == (old self).turns() }

  // Nobody is handed the other's result in game 1, or loses the warning that guards their play.
  claim if old @is_return_game() { @first_game() == (old self).first_game() }
  claim if (old self).is_under_way() returns true { @is_under_way() }

  if @can_swap_sides() { @rival = @rival.map(it => it.on_other_side()) }
}

// Game 2 of a match has no swap, since each player's total needs the side that they lacked in
// game 1.
pub fn Game.can_swap_sides(self) -> Bool {
  spec is_own_turn = @rival?.side == @tray().turn.other() and not @tray().is_finished()
  claim result == (is_own_turn and @opening is :dealt(_, _) and @leg is not some(:second(_)))

  if @rival is none or @study() is not none or @is_return_game() { return false }
  tray = @tray()
  not tray.is_finished() and not @is_rival(tray.turn)
}
