import test_tabs { css, wait }
import ./game { Game }
import ./helpers {
  against, finished_pond, first_leg, game_x, has_saved, headline, history, in_study, names,
  open_game, receive, second_leg, standing, star,
}

with test_tabs

test "a new game has the tray, the opponent and the side that were chosen" {
  set_time_limit(120s)
  tab = open_game(star("A B"))
  for control in ["New game", "Pond", "Student", "Clear", "Begin"] { tab.click(control) }
  wait(2s)
  expect tab.count(css("[aria-label^='Add water to']")) == 19
  expect headline(tab) == "Your move, as Clear" and history(tab).size == 1
  expect tab.texts(css(".score span")) == ["Black · Student", "Clear · you"]
  tab.click("New game")
  expect ["Pond", "Student", "Clear"].all(choice => tab.is_checked(choice))
}

test "each of the opponents can be chosen" {
  set_time_limit(120s)
  tab = open_game(star())
  for opponent in ["Master", "Novice", "Student"] {
    for control in ["New game", opponent, "Begin"] { tab.click(control) }
    expect tab.texts(css(".score span")) == ["Black · you", "Clear · {opponent}"]
  }
}

test "a form that's left half filled changes nothing, and is forgotten" {
  tab = open_game(star("A B"))
  for control in ["New game", "Blossom"] { tab.click(control) }
  tab.press("u")
  tab.press("escape")
  expect history(tab).size == 2
  tab.click("New game")
  expect tab.is_checked("Star")
}

test "a reply that was on its way doesn't land in the next game" {
  set_time_limit(120s)
  tab = open_game(against(star(), :novice, playing: :black))
  for control in ["New game", "Blossom", "A friend", "Begin"] { tab.click(control) }
  wait(2s)
  expect history(tab).is_empty() and headline(tab) == "Black to move"
}

const warning = "Begin ends the game under way. It can't be brought back."

test "New game warns while there's a move to lose, and Cancel keeps it" {
  set_time_limit(120s)
  tab = open_game(star("C"))
  tab.click("New game")
  expect tab.is_visible(warning)
  tab.click("Cancel")
  expect history(tab) == ["Grind ink into C. Leaves C pale, at 1/3 ink."]
  for control in ["Take back", "New game"] { tab.click(control) }
  expect tab.is_visible("Begin") and not tab.is_visible(warning)
}

test "New game warns just when a person has moved in a game or a study that's unfinished" {
  set_time_limit(5m)
  tables: List<(Game, Bool)> = [
    (star("A–C"), true),
    (against(star(), :novice), false),
    (against(star("C"), :novice), true),
    (against(star("C"), :novice, playing: :black), false),
    (against(star("C G"), :novice, playing: :black), true),
    (in_study(:measure), false),
    (in_study(:measure, "A C"), true),
    (in_study(:measure, "A C B B"), false),
    // Clear moves first here.
    (in_study(:gift, "A"), true),
    (finished_pond(), false),
    // A move that the rules refuse was never made.
    (star("Z"), false),
  ]

  tab = open_game(star())
  for (game, is_at_stake) in tables {
    receive(tab, game)
    tab.click("New game")
    expect tab.is_visible("Begin") and tab.is_visible(warning) == is_at_stake
    tab.click("Cancel")
    expect has_saved(tab, game)
  }
}

test "the warning goes if the rival ends the game while the dialog is open" {
  set_time_limit(120s)
  tab = open_game(in_study(:measure, "A C B"))
  tab.click("New game")
  expect tab.is_visible(warning)
  wait(2s)
  expect tab.is_visible("Begin") and not tab.is_visible(warning)
}

test "the warning is just above the buttons, and Begin still takes one press" {
  set_time_limit(120s)
  tab = open_game(star("C"))
  tab.click("New game")
  (words, begin) = (tab.bounding_box(css("dialog p", text: warning)), tab.bounding_box("Begin"))
  expect 0.0 <= begin.y - (words.y + words.height) < 50.0
  tab.click("Begin")
  expect history(tab).is_empty() and not tab.is_visible(warning)
}

test "a match can be chosen on every tray and against every opponent, and left again" {
  set_time_limit(5m)
  tab = open_game(star())
  for (tray, dishes, opponent, line) in [
    ("Blossom", 7, "Novice", "You 0, Novice 0"),
    ("Star", 13, "Student", "You 0, Student 0"),
    ("Pond", 19, "Master", "You 0, Master 0"),
    ("Blossom", 7, "A friend", "Host 0, Guest 0"),
  ] {
    for control in ["New game", "A match", tray, opponent, "Begin"] { tab.click(control) }
    expect standing(tab) == ["Game 1 of 2 · {line}"] and tab.count(css("[id^='dish-']")) == dishes
  }

  for control in ["New game", "One game", "Begin"] { tab.click(control) }
  expect standing(tab).is_empty() and names(tab) == ["Black", "Clear"]
}

test "New game opens on what's on the table, with the focus on the chosen tray" {
  set_time_limit(120s)
  (game, contest, tray) = each(
    (finished_pond(), "One game", "Pond"),
    (in_study(:measure), "One game", "Star"),
    (first_leg(""), "A match", "Blossom"),
    (second_leg(game_x, ""), "A match", "Blossom"),
  )

  tab = open_game(game)
  tab.click("New game")
  expect tab.is_checked(contest) and tab.is_checked(tray) and tab.is_focused(tray)
}

test "in a study, New game opens on the Master and my side, which a friend leaves disabled" {
  set_time_limit(120s)
  tab = open_game(star())
  for control in ["Studies", "A gift", "New game"] { tab.click(control) }
  expect tab.texts(css("label:has(:checked) strong")) == ["One game", "Star", "Master", "Clear"]
  expect tab.is_enabled("Black") and tab.is_enabled("Clear")
  tab.click("A friend")
  expect tab.is_disabled("Black") and tab.is_disabled("Clear") and tab.is_checked("Clear")
}

test "in game 2, You play is still my side in game 1" {
  set_time_limit(120s)
  tab = open_game(against(second_leg(game_x, "A"), :novice, playing: :black))
  expect names(tab) == ["Black · Novice", "Clear · you"]
  tab.click("New game")
  expect tab.is_checked("Black")
  tab.click("Begin")
  expect names(tab) == ["Black · you", "Clear · Novice"]
  expect standing(tab) == ["Game 1 of 2 · You 0, Novice 0"]
}

pub const match_warning = "Begin ends the match under way. It can't be brought back."

test "New game warns of a match from a person's first move until game 2 ends" {
  set_time_limit(5m)
  tables: List<(Game, Bool)> = [
    (first_leg(""), false),
    (against(first_leg("A"), :novice, playing: :black), false),
    (first_leg("A"), true),
    (first_leg(game_x), true),
    (second_leg(game_x, ""), true),
    (second_leg(game_x, game_x), false),
  ]

  tab = open_game(star())
  for (game, is_at_stake) in tables {
    receive(tab, game)
    tab.click("New game")
    expect tab.is_checked("A match")

    // The warning is about what would be lost, whatever is chosen in its place.
    tab.click("One game")
    expect tab.texts(css("dialog p")).join("") == (if is_at_stake { match_warning } else { "" })
    tab.click("Cancel")
    expect has_saved(tab, game)
  }
}
