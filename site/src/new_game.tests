import test_tabs { css, wait }
import ./game { Game }
import ./helpers { headline, history, open_game, pours, two_players }

with test_tabs

test "a new game has the tray, the opponent and the side that were chosen" {
  set_time_limit(120s)
  tab = open_game(two_players([:pour(0), :pour(1)]))
  for control in ["New game", "Pond", "Student", "Clear", "Begin"] { tab.click(control) }
  wait(2s)
  expect tab.count(css("[aria-label^='Add water to']")) == 19
  expect headline(tab) == "Your move, as Clear" and history(tab).size == 1
  expect tab.texts(css(".score span")) == ["Black · Student", "Clear · you"]
  tab.click("New game")
  expect ["Pond", "Student", "Clear"].all(choice => tab.is_checked(choice))
}

test "each of the opponents can be chosen" {
  set_time_limit(120s)
  tab = open_game(two_players())
  for opponent in ["Master", "Novice", "Student"] {
    for control in ["New game", opponent, "Begin"] { tab.click(control) }
    expect tab.texts(css(".score span")) == ["Black · you", "Clear · {opponent}"]
  }
}

test "a form that's left half filled changes nothing, and is forgotten" {
  tab = open_game(two_players([:pour(0), :pour(1)]))
  for control in ["New game", "Blossom"] { tab.click(control) }
  tab.press("u")
  tab.press("escape")
  expect history(tab).size == 2
  tab.click("New game")
  expect tab.is_checked("Star")
}

test "a reply that was on its way doesn't land in the next game" {
  set_time_limit(120s)
  tab = open_game(Game { ..two_players(), rival: Rival { side: :black, skill: :novice } })
  for control in ["New game", "Blossom", "A friend", "Begin"] { tab.click(control) }
  wait(2s)
  expect history(tab).is_empty() and headline(tab) == "Black to move"
}

const warning = "Begin ends the game under way. It can't be brought back."

test "New game warns while there's a move to lose, and Cancel keeps it" {
  set_time_limit(120s)
  tab = open_game(two_players(pours("C")))
  tab.click("New game")
  expect tab.is_visible(warning)
  tab.click("Cancel")
  expect history(tab) == ["Grind ink into C. Leaves C pale, at 1/3 ink."]
  for control in ["Take back", "New game"] { tab.click(control) }
  expect tab.is_visible("Begin") and not tab.is_visible(warning)
}
