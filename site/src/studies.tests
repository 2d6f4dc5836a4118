import test_tabs { css, wait }
import ./helpers { game_x, headline, history, open_game, prompt, second_leg, standing, two_players }

with test_tabs

test "a study is marked as solved only once it's won, and stays marked" {
  set_time_limit(120s)
  tab = open_game(two_players())
  for control in ["Studies", "The last measure", "Grind ink into A"] { tab.click(control) }
  expect tab.texts(css(".score span")) == ["Black · you", "Clear · Master"]
  wait(1500ms)
  tab.click("Grind ink into B")
  wait(1500ms)
  expect headline(tab) == "Clear wins, 2 to 1" and tab.stored(:local, "studies") is none

  tab.click("Try again")
  for _ in 0..2 {
    tab.press("h")
    wait(200ms)
    tab.click(tab.texts(css(".prompt strong"))[0].cut('.').0)
    wait(1500ms)
  }

  expect headline(tab) == "Black wins, 2 to 1"
  tab.click("Next study")
  expect history(tab).is_empty() and prompt(tab)[1].starts_with("Study 2, Ink to spare.")
  tab.reload()
  tab.click("Studies")
  expect tab.texts(css(".choices small"))[..3] == ["Solved", "Black to win", "Clear to win"]
}

test "each study is played from its own side, and solving one keeps the others' marks" {
  set_time_limit(5m)
  tab = open_game(two_players())
  tab.set_frame_rate(1)
  for control in ["Studies", "Ink to spare"] { tab.click(control) }
  for side in ["Black", "Clear"] {
    while headline(tab) == "Your move, as {side}" {
      tab.press("h")
      wait(200ms)
      tab.click(tab.texts(css(".prompt strong"))[0].cut('.').0)
      wait(1500ms)
    }

    expect headline(tab).starts_with("{side} wins")
    tab.click("Next study")
  }

  tab.click("Studies")
  expect tab.texts(css(".choices small"))[..4]
    == ["Black to win", "Solved", "Solved", "Black to win"]
}

test "a study replaces a whole match, and the list says so" {
  set_time_limit(120s)
  (game, replaced) = each((two_players(), "game"), (second_leg(game_x, "A"), "whole match"))
  tab = open_game(game)
  tab.click("Studies")
  expect tab.texts(css("dialog p"))[0].ends_with("replaces the {replaced} that's on the table.")
  tab.click("A gift")
  expect headline(tab) == "Your move, as Clear" and standing(tab).is_empty()
  expect not (tab.stored(:local, "game") else panic("nothing was saved")).contains("leg")
}
