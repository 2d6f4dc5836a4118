// A match, as the page plays it.
import test_tabs { css, wait }
import ./game { Game, Rival }
import ./helpers {
  against, blossom, button_for, close_ending, first_leg, game_x, game_y, headline, history, names,
  open_game, open_page, open_save, play, prompt, receive, saved_game, scores, second_leg, standing,
}
import ./pool { Side }
import ./saves { whole_game }

with test_tabs

test "game 1 ends with its own verdict, and the return game starts from the same tray" {
  set_time_limit(120s)
  tab = open_game(first_leg(""))
  expect names(tab) == ["Black · Host", "Clear · Guest"]
  play(tab, game_x)
  wait(2s)
  expect headline(tab) == "Clear wins, 3 to 2" and not tab.is_visible("Play again")
  expect standing(tab) == ["Game 1 of 2 · Host 2, Guest 3"]

  tab.click("Play the return game")
  for dish, (ink, water) in [(3, 1), (3, 0), (1, 2), (2, 1), (1, 1), (1, 3), (0, 3)] {
    told = tab.attribute(css("#dish-{dish}"), "aria-description") else ""
    expect told.contains(" holds {ink} ink and {water} water. It has room")
  }

  expect tab.count(css("[id^='gate-']")) == 12
  expect headline(tab) == "Black to move" and names(tab) == ["Black · Guest", "Clear · Host"]
  expect scores(tab) == ["0", "3 leaning", "0", "3 leaning"] and history(tab).is_empty()
  expect standing(tab) == ["Game 2 of 2 · Host 2, Guest 3"] and tab.is_disabled("Take back")
  tab.press("u")
  expect saved_game(tab) == second_leg(game_x, "")
}

test "the totals decide the match, and follow a take back after its end" {
  set_time_limit(120s)
  tab = open_game(second_leg(game_x, ""))
  play(tab, game_y)
  expect headline(tab) == "The Host wins the match, 7 to 5"
  expect prompt(tab) == ["Game 1: Host 2, Guest 3. Game 2: Host 5, Guest 2."]
  expect standing(tab) == ["Game 2 of 2 · Host 7, Guest 5"]
  tab.click("Take back")
  expect standing(tab) == ["Game 2 of 2 · Host 6, Guest 5"]
  expect tab.attribute("Grind ink into F", "aria-disabled") == "false"
}

test "game 1 can be taken back after its end, and then has no return game" {
  set_time_limit(120s)
  tab = open_game(first_leg(game_x))
  expect tab.is_visible("Play the return game")
  tab.click("Take back")
  expect standing(tab) == ["Game 1 of 2 · Host 2, Guest 2"]
  expect not tab.is_visible("Play the return game")
}

test "a match can be drawn, and a new one deals afresh" {
  set_time_limit(120s)
  tab = open_game(second_leg(game_x, game_x))
  expect headline(tab) == "The match is drawn, 5 to 5"
  tab.click("New match")
  expect standing(tab) == ["Game 1 of 2 · Host 0, Guest 0"] and history(tab).is_empty()
  game = saved_game(tab)
  expect game.opening is :dealt(:blossom, seed) and seed != 0
  expect game == Game { ..first_leg(""), opening: game.opening }
}

test "the page says when a player can't be caught, and play goes on" {
  set_time_limit(120s)
  tab = open_game(second_leg(game_y, "A F B B"))
  expect standing(tab) == ["Game 2 of 2 · Host 3, Guest 7"]
  play(tab, "D D")
  expect standing(tab) == ["Game 2 of 2 · Host 3, Guest 8", "The Guest can't be caught."]
  play(tab, "C")
  expect history(tab).size == 7
  for _ in 0..2 { tab.click("Take back") }
  expect standing(tab) == ["Game 2 of 2 · Host 3, Guest 7"]
}

test "friends are the Host and the Guest, with The in front in a sentence" {
  set_time_limit(120s)
  tab = open_game(first_leg(game_y))
  tab.click("Play the return game")
  play(tab, "A F B B D D")
  expect standing(tab) == ["Game 2 of 2 · Host 3, Guest 8", "The Guest can't be caught."]
  expect names(tab) == ["Black · Guest", "Clear · Host"]
  play(tab, "C C E E E G G")
  expect headline(tab) == "The Guest wins the match, 9 to 5"
  expect prompt(tab) == ["Game 1: Host 2, Guest 5. Game 2: Host 3, Guest 4."]
}

test "against an opponent, I come first, and a new match has the sides of game 1" {
  set_time_limit(120s)

  // The side is the opponent's in game 2, and so mine in game 1.
  (side, totals, ahead, verdict, games) = each(
    (
      Side.black,
      "You 3, Master 8",
      "The Master",
      "The Master wins",
      "You 2, Master 5. Game 2: You 3, Master 2",
    ),
    (Side.clear, "You 8, Master 3", "You", "You win", "You 5, Master 2. Game 2: You 2, Master 3"),
  )

  tab = open_game(against(second_leg(game_y, "A F B B D D"), :master, playing: side))
  expect standing(tab) == ["Game 2 of 2 · {totals}", "{ahead} can't be caught."]
  receive(tab, against(second_leg(game_y, game_x), :master, playing: side))
  expect headline(tab) == "{verdict} the match, 7 to 5" and prompt(tab) == ["Game 1: {games}."]
  tab.click("New match")
  expect saved_game(tab).rival == Rival { side: side.other(), skill: :master }
  expect standing(tab) == ["Game 1 of 2 · You 0, Master 0"]
}

test "an opponent who had Clear opens the return game, but not before it's asked for" {
  set_time_limit(120s)
  tab = open_game(against(first_leg(game_x), :novice))
  wait(2s)
  expect headline(tab) == "Clear wins, 3 to 2" and prompt(tab)[0].starts_with("The Novice takes")
  tab.click("Play the return game")
  wait(2s)
  expect headline(tab) == "Your move, as Clear" and names(tab) == ["Black · Novice", "Clear · you"]
  expect history(tab).size == 1 and tab.is_disabled("Take back")
}

test "a tab that missed the start of game 2 doesn't start it again" {
  set_time_limit(120s)
  first = open_game(first_leg(game_x))
  second = open_page()
  first.click("Play the return game")
  play(first, "A")
  expect history(second) == history(first)

  // This puts the second tab back where it was, with the newer save that it hasn't heard of.
  newer = saved_game(first)
  receive(second, first_leg(game_x))
  receive(second, newer, is_heard: false)
  second.click("Play the return game")
  for tab in [second, first] {
    for _ in 0..2 {
      expect history(tab) == ["Grind ink into A. Seals A for Black, at 4/5 ink."]
      expect standing(tab) == ["Game 2 of 2 · Host 2, Guest 4"]
      tab.reload()
    }
  }
}

test "a save that has lost the end of game 1 opens there, and game 2 doesn't come back" {
  set_time_limit(120s)
  tab = open_game(second_leg("C–D C C C C F A G G B B E E", "A"))
  expect headline(tab) == "Clear to move" and history(tab).size == 13
  expect standing(tab) == ["Game 1 of 2 · Host 2, Guest 2"]
  for control in ["Add water to E", "Play the return game"] { tab.click(control) }
  expect history(tab).is_empty() and standing(tab) == ["Game 2 of 2 · Host 2, Guest 3"]
}

test "a game that was saved before there were matches is one game" {
  set_time_limit(120s)
  tab = open_save(whole_game)
  expect standing(tab).is_empty() and not tab.is_visible("Play the return game")
  tab.click("Play again")
  expect standing(tab).is_empty()
}

test "a dish that was tapped at the end of game 1 isn't aimed at in game 2" {
  set_time_limit(120s)
  tab = open_game(first_leg(game_x))
  tab.tap(button_for(tab, "A"))
  receive(tab, second_leg(game_x, ""))
  expect prompt(tab)[0].starts_with("Grind ink into a dish")
}

test "the Student takes a narrow loss that wins it the match" {
  set_time_limit(120s)
  game = second_leg("E B C B D E A F D G F G G", close_ending, seed: 42)
  tab = open_game(against(game, :student, playing: :black))
  wait(2s)
  expect history(tab).size == 17 and history(tab)[0].starts_with("Grind ink into")
  play(tab, if tab.attribute("Add water to B", "aria-disabled") == "false" { "B" } else { "A" })
  expect scores(tab) == ["3", "0 leaning", "4", "0 leaning"]
  expect headline(tab) == "The Student wins the match, 8 to 6"
  expect prompt(tab) == ["Game 1: You 2, Student 5. Game 2: You 4, Student 3."]
}

test "the Student plays for dishes in game 1 too, but still puts off a loss in one game" {
  set_time_limit(120s)
  (game, move) = each(
    (first_leg(close_ending, seed: 42), "Grind ink into"),
    (blossom(42, close_ending), "Open A–B"),
  )

  tab = open_game(against(game, :student, playing: :black))
  wait(2s)
  expect history(tab).size == 17 and history(tab)[0].starts_with(move)
}

test "the hint plays for dishes in either game of a match, and not in one game" {
  set_time_limit(120s)
  moves = "B–E C B–D B B B B B B B G"
  (game, hint) = each(
    (first_leg(moves), "Add water to G."),
    (second_leg(game_x, moves), "Add water to G."),
    (blossom(0, moves), "Open C–F."),
  )

  tab = open_game(game)
  tab.click("Hint")
  wait(200ms)
  expect tab.texts(css(".prompt strong")) == [hint]
}

test "the advice and How to play say what decides a match" {
  set_time_limit(120s)
  tab = open_game(blossom(0))
  expect prompt(tab)[1].ends_with("paler. The side with more dishes wins.")
  receive(tab, first_leg(""))
  expect prompt(tab)[1].ends_with("paler. The higher total takes the match.")
  tab.click("How to play")
  expect tab.is_visible("A match") and tab.has_text(css("dialog"), "two games on one deal")
}

test "random presses don't break a match" {
  set_time_limit(5m)
  open_game(first_leg(game_x)).run_random_steps(40)
}
