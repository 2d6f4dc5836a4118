// How a match stands. It's all worked out from the moves of its two games, and none of it is saved.
import ./game { Game }
import ./pool { Side }
import ./tray { only_unsealed_dishes_are_left }

// Against a rival, the person is player one. Between friends, it's whoever has Black in game 1.
pub type Player = one | two

pub fn Player.other(self) -> Player {
  if self == :one { :two } else { :one }
}

pub fn side_of(game: Game, player: Player) -> Side {
  // It's the side that the player holds in game 1, changed for game 2.
  claim (result == first_side(game, player)) == not game.is_return_game()
  claim if game.rival is some(rival) { (result == rival.side) == (player == :two) }

  side = game.rival?.side.other() else (if game.is_return_game() { Side.clear } else { Side.black })
  if player == :one { side } else { side.other() }
}

spec fn first_side(game: Game, player: Player) -> Side {
  one_has_black = game.first_game().rival?.side != Side.black
  if one_has_black == (player == :one) { :black } else { :clear }
}

// The dishes that are sealed for a player in this game alone.
pub fn dishes_of(game: Game, player: Player) -> Int { game.tray().score(side_of(game, player)) }

pub fn total(game: Game, player: Player) -> Int {
  // Only sealed dishes count: those of one side in game 1, and those of the other in game 2.
  spec side = first_side(game, player)
  spec in_second = if game.is_return_game() { game.tray().dishes_owned(side.other()) } else { 0 }
  claim result == game.first_game().tray().dishes_owned(side) + in_second

  earlier = if game.is_return_game() { dishes_of(game.first_game(), player) } else { 0 }
  earlier + dishes_of(game, player)
}

fn lead(game: Game, player: Player) -> Int { total(game, player) - total(game, player.other()) }

pub fn is_over(game: Game) -> Bool { game.is_return_game() and game.tray().is_finished() }

// The higher total takes the match, once game 2 is finished.
pub fn winner(game: Game) -> Player? {
  spec has_ended = game.is_return_game() and game.tray().is_finished()
  claim (result == Player.one) == (has_ended and total(game, :one) > total(game, :two))
  claim (result == Player.two) == (has_ended and total(game, :two) > total(game, :one))

  if not is_over(game) { return none }
  Player.all.first_where(player => lead(game, player) > 0)
}

// The player who can't be caught, while game 2 goes on.
pub fn out_of_reach(game: Game) -> Player? {
  spec is_open = game.is_return_game() and not game.tray().is_finished()
  spec gap = total(game, :one) - total(game, :two)
  claim (result == Player.one) == (is_open and gap > game.tray().unsealed())
  claim (result == Player.two) == (is_open and -gap > game.tray().unsealed())

  if not game.is_return_game() or is_over(game) { return none }
  Player.all.first_where(player => lead(game, player) > game.tray().unsealed())
}

// Nobody who's told that they can't be caught goes on to lose or draw, whatever is played.
pub proof fn out_of_reach_wins(game: Game, later: Game) {
  require game.is_return_game(), later == Game { ..game, moves: later.moves }
  require later.tray().is_finished(), any turn in later.turns() { turn.tray == game.tray() }
  claim if out_of_reach(game) returns some(ahead) and winner(later) returns won { won == ahead }

  only_unsealed_dishes_are_left(game.tray(), later.tray(), :black)
  only_unsealed_dishes_are_left(game.tray(), later.tray(), :clear)
}
