// What the page says about a match.
import ./game { Game }
import ./standings { Player, dishes_of, total }

pub fn name(game: Game, player: Player) -> Str {
  match (game.rival, player) {
    (none, :one) => "Host"
    (none, :two) => "Guest"
    (some(_), :one) => "You"
    (some(rival), :two) => rival.skill.title
  }
}

fn is_you(game: Game, player: Player) -> Bool { game.rival is not none and player == :one }

// The name as it begins a sentence.
fn subject(game: Game, player: Player) -> Text {
  article = if is_you(game, player) { "" } else { "The " }
  "{article}{name(game, player)}"
}

// Gives "You 6, Student 4".
fn counts(game: Game, count: fn(Player) -> Int) -> Text {
  "{name(game, :one)} {count(:one)}, {name(game, :two)} {count(:two)}"
}

pub fn totals(game: Game) -> Text {
  number = if game.is_return_game() { 2 } else { 1 }
  "Game {number} of 2 · {counts(game, player => total(game, player))}"
}

pub fn out_of_reach(game: Game) -> Text? {
  "{subject(game, try standings.out_of_reach(game))} can't be caught."
}

pub fn verdict(game: Game) -> Text {
  winner = standings.winner(game)
    else return "The match is drawn, {total(game, :one)} to {total(game, :two)}"
  wins = if is_you(game, winner) { "win" } else { "wins" }
  score = "{total(game, winner)} to {total(game, winner.other())}"
  "{subject(game, winner)} {wins} the match, {score}"
}

pub fn both_games(game: Game) -> Text {
  "Game 1: {dishes_in(game.first_game())}. Game 2: {dishes_in(game)}."
}

fn dishes_in(game: Game) -> Text { counts(game, player => dishes_of(game, player)) }
