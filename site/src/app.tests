import test_tabs { css, open_tab, role, wait }
import ./game { Game }
import ./helpers {
  against, blossom, finished_pond, game_x, headline, history, names, open_game, open_page, play,
  prompt, receive, saved_game, scores, star,
}

with test_tabs

test "the tray is painted, and fits a phone" {
  tab = open_tab("/")
  tab.resize(360, 700)
  wait(100ms)
  expect tab.color_at(css("canvas"), 170.0, 170.0).a == 255
  expect not tab.overflows_horizontally(css("html"))
}

// README.md gives this as its example.
test "a first visit opens as the README shows" {
  set_time_limit(120s)
  tab = open_page()
  expect names(tab) == ["Black · you", "Clear · Novice"]
  for move in ["Grind ink into D", "Open F–J"] {
    tab.click(move)
    wait(2s)
  }

  expect history(tab) == [
    "Open C–F. Makes C, F and J even, at 4/8 ink.",
    "Open F–J. Tips F to Black, at 4/6 ink.",
    "Open E–H. Tips H to Clear, at 2/6 ink.",
    "Grind ink into D. Seals D for Black, at 4/5 ink.",
  ]
  expect scores(tab)[0] == "1" and scores(tab)[2] == "0"
  expect prompt(tab)[1] == "Open B–C to tip 3 dishes at once."
}

test "two people take turns, and the score, the measures and the moves follow" {
  tab = open_game(star())
  expect headline(tab) == "Black to move" and scores(tab) == ["0", "6 leaning", "0", "7 leaning"]
  expect tab.texts(css(".measures")) == ["On the tray: 20 ink, 21 water"]

  tab.click("Open F–J")
  expect headline(tab) == "Clear to move" and scores(tab) == ["0", "7 leaning", "0", "6 leaning"]
  expect tab.texts(css(".measures")) == ["On the tray: 20 ink, 21 water"]
  expect not tab.is_visible(role(:button, "Open F–J"))

  for move in ["Add water to D", "Grind ink into B", "Add water to A"] { tab.click(move) }
  expect scores(tab) == ["2", "5 leaning", "1", "5 leaning"]
  expect tab.texts(css(".measures")) == ["On the tray: 21 ink, 23 water"]
  expect history(tab) == [
    "Add water to A. Seals A for Clear, at 0/5 ink.",
    "Grind ink into B. Seals B for Black, at 5/5 ink.",
    "Add water to D. Seals D for Black, at 3/5 ink.",
    "Open F–J. Tips F to Black, at 4/6 ink.",
  ]
}

test "a sealed dish takes nothing more, and loses its gates" {
  tab = open_game(star())
  expect tab.is_visible(role(:button, "Open B–C"))
  tab.click("Grind ink into B")
  tab.press("enter")
  expect tab.attribute("Add water to B", "aria-disabled") == "true"
  expect history(tab).size == 1 and not tab.is_visible(role(:button, "Open B–C"))
}

test "dishes that are sealed at the reference gray count for neither side" {
  tab = open_game(star())
  for move in [
    "Open G–H", "Add water to G", "Grind ink into H", "Add water to H", "Grind ink into G",
  ] {
    tab.click(move)
  }

  expect scores(tab) == ["0", "5 leaning", "0", "6 leaning"] and tab.is_visible("2 for neither")
}

test "a double click is one move" {
  tab = open_game(star())
  tab.double_click("Grind ink into C")
  expect history(tab).size == 1
}

test "a game outlasts a reload, and two tabs share it" {
  set_time_limit(120s)
  first = open_game(star())
  first.click("Grind ink into B")
  first.reload()
  second = open_page()
  second.click("Add water to A")
  expect history(first).size == 2 and history(first) == history(second)
}

// These pours fill every dish but M, in order. Black gets B, D, H, J and K, and M is left dark.
fn nearly_finished() -> Game { star("A B C C C D E E F F G G H H I I J J K K K L M") }

test "the last seal ends the game, and another can be dealt" {
  tab = open_game(against(nearly_finished(), :novice, playing: :black))
  tab.click("Add water to M")
  expect headline(tab) == "Clear wins, 7 to 6" and prompt(tab) == ["You have beaten the Novice."]
  expect scores(tab) == ["6", "0 leaning", "7", "0 leaning"] and tab.is_disabled("Hint")
  tab.click("Play again")
  expect scores(tab) == ["0", "6 leaning", "0", "7 leaning"]
  expect tab.texts(css(".score span")) == ["Black · Novice", "Clear · you"]
}

test "a game between friends ends with every dish sealed, and they can play again" {
  set_time_limit(120s)
  tab = open_game(blossom(0))
  play(tab, game_x)
  expect headline(tab) == "Clear wins, 3 to 2" and prompt(tab) == ["Every dish is sealed."]
  tab.click("Play again")
  expect saved_game(tab).opening is :dealt(:blossom, _) and names(tab) == ["Black", "Clear"]
  expect headline(tab) == "Black to move"
    and tab.texts(css(".history p")) == ["The water is still."]
}

test "playing again deals a fresh tray of the same size" {
  set_time_limit(120s)
  tab = open_game(finished_pond())
  var seeds = Set<u32>()
  for _ in 0..3 {
    tab.click("Play again")
    if saved_game(tab).opening is :dealt(:pond, seed) { seeds.add(seed) }
    receive(tab, finished_pond())
  }

  expect seeds.size == 3
}

test "the rival's win is called its own" {
  set_time_limit(120s)
  tab = open_game(against(nearly_finished(), :master))
  wait(2s)
  expect prompt(tab)[0].starts_with("The Master takes this tray.")
}

test "the rules open by their button or their key" {
  tab = open_game(star())
  tab.click("How to play")
  tab.click("Back to the tray")
  expect not tab.is_visible("Reading a dish")
  tab.press("?")
  expect tab.is_visible("Reading a dish")
}

test "a save that can't be read gives way to the first game" {
  tab = open_game(star("B"))
  tab.store(:local, "game", "[1, 2")
  tab.reload()
  expect headline(tab) == "Your move, as Black" and history(tab).is_empty()
  for control in ["New game", "A friend", "Begin"] { tab.click(control) }
  expect headline(tab) == "Black to move"
}

test "a game goes on when the browser can't save it" {
  tab = open_game(star())
  tab.set_storage_full(true)
  for move in ["Grind ink into B", "Add water to A"] { tab.click(move) }
  expect history(tab).size == 2
  tab.click("Take back")
  expect history(tab).size == 1
  for control in ["Studies", "A gift"] { tab.click(control) }
  expect headline(tab) == "Your move, as Clear"
}

test "random presses don't break the page" {
  set_time_limit(5m)
  open_game(star()).run_random_steps(60)
}
