import test_tabs { BrowserTab, css, wait }
import ./helpers {
  game_x, get_hint, headline, history, midgame, moves_on, open_game, play, prompt, saved_game,
  saved_text, scores, second_leg, standing, star,
}

with test_tabs

test "a study is marked as solved only once it's won, and stays marked" {
  set_time_limit(120s)
  tab = open_game(star())
  for control in ["Studies", "The last measure", "Grind ink into A"] { tab.click(control) }
  expect tab.texts(css(".score span")) == ["Black · you", "Clear · Master"]
  wait(1500ms)
  tab.click("Grind ink into B")
  wait(1500ms)
  expect headline(tab) == "Clear wins, 2 to 1" and tab.stored(:local, "studies") is none

  tab.click("Try again")
  for _ in 0..2 {
    get_hint(tab)
    tab.click(tab.texts(css(".prompt strong"))[0].cut('.').0)
    wait(1500ms)
  }

  expect headline(tab) == "Black wins, 2 to 1"
  tab.click("Next study")
  expect history(tab).is_empty() and prompt(tab)[1].starts_with("Study 2, Ink to spare.")
  tab.reload()
  tab.click("Studies")
  expect tab.texts(css(".choices small"))[..3] == ["Solved", "Black to win", "Clear to win"]
}

test "each study is played from its own side, and solving one keeps the others' marks" {
  set_time_limit(5m)
  tab = open_game(star())

  // These are long waits, and nothing here looks at the canvas.
  tab.set_frame_rate(1)
  for control in ["Studies", "Ink to spare"] { tab.click(control) }
  for side in ["Black", "Clear"] {
    while headline(tab) == "Your move, as {side}" {
      get_hint(tab)
      tab.click(tab.texts(css(".prompt strong"))[0].cut('.').0)
      wait(1500ms)
    }

    expect headline(tab).starts_with("{side} wins")
    tab.click("Next study")
  }

  tab.click("Studies")
  expect tab.texts(css(".choices small"))[..4]
    == ["Black to win", "Solved", "Solved", "Black to win"]
}

test "a study replaces a whole match, and the list says so" {
  set_time_limit(120s)
  (game, replaced) = each((star(), "game"), (second_leg(game_x, "A"), "whole match"))
  tab = open_game(game)
  tab.click("Studies")
  expect tab.texts(css("dialog p"))[0].ends_with("replaces the {replaced} that's on the table.")
  tab.click("A gift")
  expect headline(tab) == "Your move, as Clear" and standing(tab).is_empty()
  expect not saved_text(tab).contains("leg")
}

// Starts a study from the list, and plays my side of a line. The Master has to play the other.
fn play_study(tab: BrowserTab, title: Str, line: Str) {
  for control in ["Studies", title] { tab.click(control) }
  for at, move in line.words().list() {
    if at % 2 == 0 { play(tab, move) } else { wait(1500ms) }
  }

  game = saved_game(tab)
  expect game.moves == moves_on(game.tray(), line)
}

// What the list of studies says of each.
fn marks(tab: BrowserTab) -> Text {
  tab.click("Studies")
  said = tab.texts(css(".choices small"))
  tab.click("Close")
  said.join(", ")
}

const unsolved =
  "Black to win, Black to win, Clear to win, Black to win, Clear to win, Black to win"

test "a study that's drawn isn't solved" {
  set_time_limit(120s)
  tab = open_game(star())
  play_study(tab, "A gift", "D D C A B B A")
  expect headline(tab) == "It's a draw" and scores(tab) == ["2", "0 leaning", "2", "0 leaning"]
  expect prompt(tab) == ["There is a way to win. A sealed dish can't stain its neighbors."]
  expect tab.texts(css(".prompt button")) == ["Try again"] and marks(tab) == unsolved
}

test "the last study offers no next one, and can be solved before the others" {
  set_time_limit(120s)
  tab = open_game(star())
  play_study(tab, "Three grays", "D G A–B A B–E C C A A F")
  expect headline(tab) == "Black wins, 4 to 3" and tab.count(css(".prompt button")) == 0
  expect prompt(tab) == ["You have solved the last study. The Master is waiting, under New game."]
  expect marks(tab)
    == "Black to win, Black to win, Clear to win, Black to win, Clear to win, Solved"
}

test "a damaged list of solved studies spares the game, and is started afresh" {
  set_time_limit(120s)
  tab = open_game(midgame())
  tab.store(:local, "studies", "[1, 2")
  tab.reload()
  expect history(tab).size == 6 and marks(tab) == unsolved
  play_study(tab, "The last measure", "C A B B")
  expect headline(tab) == "Black wins, 2 to 1"
  expect prompt(tab) == ["You have solved “The last measure”."]
  expect marks(tab)
    == "Solved, Black to win, Clear to win, Black to win, Clear to win, Black to win"
}
