import json
import test_tabs { css, wait }
import ./game { Game }
import ./helpers { headline, history, open_game, pours, two_players }
import ./saves { whole_game }

with test_tabs

test "a new game has the tray, the opponent and the side that were chosen" {
  set_time_limit(120s)
  tab = open_game(two_players([:pour(0), :pour(1)]))
  for control in ["New game", "Pond", "Student", "Clear", "Begin"] { tab.click(control) }
  wait(2s)
  expect tab.count(css("[aria-label^='Add water to']")) == 19
  expect headline(tab) == "Your move, as Clear" and history(tab).size == 1
  expect tab.texts(css(".score span")) == ["Black · Student", "Clear · you"]
  tab.click("New game")
  expect ["Pond", "Student", "Clear"].all(choice => tab.is_checked(choice))
}

test "each of the opponents can be chosen" {
  set_time_limit(120s)
  tab = open_game(two_players())
  for opponent in ["Master", "Novice", "Student"] {
    for control in ["New game", opponent, "Begin"] { tab.click(control) }
    expect tab.texts(css(".score span")) == ["Black · you", "Clear · {opponent}"]
  }
}

test "a form that's left half filled changes nothing, and is forgotten" {
  tab = open_game(two_players([:pour(0), :pour(1)]))
  for control in ["New game", "Blossom"] { tab.click(control) }
  tab.press("u")
  tab.press("escape")
  expect history(tab).size == 2
  tab.click("New game")
  expect tab.is_checked("Star")
}

test "a reply that was on its way doesn't land in the next game" {
  set_time_limit(120s)
  tab = open_game(Game { ..two_players(), rival: Rival { side: :black, skill: :novice } })
  for control in ["New game", "Blossom", "A friend", "Begin"] { tab.click(control) }
  wait(2s)
  expect history(tab).is_empty() and headline(tab) == "Black to move"
}

const warning = "Begin ends the game under way. It can't be brought back."

test "New game warns while there's a move to lose, and Cancel keeps it" {
  set_time_limit(120s)
  tab = open_game(two_players(pours("C")))
  tab.click("New game")
  expect tab.is_visible(warning)
  tab.click("Cancel")
  expect history(tab) == ["Grind ink into C. Leaves C pale, at 1/3 ink."]
  for control in ["Take back", "New game"] { tab.click(control) }
  expect tab.is_visible("Begin") and not tab.is_visible(warning)
}

test "New game warns just when a person has moved in a game or a study that's unfinished" {
  set_time_limit(5m)
  (black, clear) = (Rival { side: :black, skill: :novice }, Rival { side: :clear, skill: :novice })
  tables: List<(Game, Bool)> = [
    (two_players([:open(0)]), true),
    (Game { ..two_players(), rival: clear }, false),
    (Game { ..two_players(pours("C")), rival: clear }, true),
    (Game { ..two_players(pours("C")), rival: black }, false),
    (Game { ..two_players(pours("CG")), rival: black }, true),
    (first_study(""), false),
    (first_study("AC"), true),
    (first_study("ACBB"), false),
    // Clear moves first here.
    (Game { opening: :study(:gift), rival: black, moves: pours("A") }, true),
    (json.decode<Game>(whole_game), false),
    // A move that the rules refuse was never made.
    (two_players([:pour(99)]), false),
  ]

  tab = open_game(two_players())
  for (game, is_at_stake) in tables {
    save = json.encode(game)
    tab.store(:local, "game", save)
    tab.click("New game")
    expect tab.is_visible("Begin") and tab.is_visible(warning) == is_at_stake
    tab.click("Cancel")
    expect tab.stored(:local, "game") == save
  }
}

fn first_study(dishes: Str) -> Game {
  rival = Rival { side: :clear, skill: :master }
  Game { opening: :study(:measure), rival, moves: pours(dishes) }
}

test "the warning goes if the rival ends the game while the dialog is open" {
  set_time_limit(120s)
  tab = open_game(first_study("ACB"))
  tab.click("New game")
  expect tab.is_visible(warning)
  wait(2s)
  expect tab.is_visible("Begin") and not tab.is_visible(warning)
}

test "the warning is just above the buttons, and Begin still takes one press" {
  set_time_limit(120s)
  tab = open_game(two_players(pours("C")))
  tab.click("New game")
  (words, begin) = (tab.bounding_box(css("dialog p", text: warning)), tab.bounding_box("Begin"))
  expect 0.0 <= begin.y - (words.y + words.height) < 50.0
  tab.click("Begin")
  expect history(tab).is_empty() and not tab.is_visible(warning)
}
