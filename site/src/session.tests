import test_tabs { css, wait }
import ./helpers {
  against, finished_pond, has_saved, headline, history, in_study, open_game, open_page, pond_ending,
  prompt, receive, star, star_ending, telling_tray,
}
import ./search { Skill }

with test_tabs

test "the rival answers once, and nobody can move for it meanwhile" {
  set_time_limit(120s)
  tab = open_game(against(star(), :student))
  tab.click("Grind ink into C")
  tab.press("enter")
  expect headline(tab) == "Clear is thinking…"
    and history(tab).size == 1
    and tab.is_disabled("Hint")
  wait(4s)
  expect headline(tab) == "Your move, as Black" and history(tab).size == 2
}

test "a dish that's pointed at while the rival thinks is previewed once it has moved" {
  set_time_limit(120s)
  tab = open_game(against(star(), :student, playing: :black))
  tab.hover("Grind ink into E")
  expect history(tab).is_empty()
  wait(2s)
  expect prompt(tab)[0].starts_with("Add water to E.")
}

test "a tap while the rival thinks doesn't count as the first of two" {
  set_time_limit(120s)
  tab = open_game(against(star(), :student, playing: :black))
  tab.tap("Grind ink into E")
  expect history(tab).is_empty()
  wait(2s)
  tab.tap("Add water to E")
  expect history(tab).size == 1
}

test "the rival opens as Black, even after a reload" {
  set_time_limit(120s)
  tab = open_game(against(star(), :student, playing: :black))
  tab.reload()
  wait(2s)
  expect headline(tab) == "Your move, as Clear" and history(tab).size == 1
  expect tab.is_disabled("Take back")
}

test "taking back undoes the reply too, or calls it off" {
  set_time_limit(120s)
  tab = open_game(against(star(), :student))
  tab.click("Grind ink into C")
  wait(each(500ms, 2s))
  tab.click("Take back")
  wait(2s)
  expect history(tab).is_empty() and headline(tab) == "Your move, as Black"
}

test "when two tabs think at once, only one reply is made" {
  set_time_limit(120s)
  first = open_game(against(star(), :student))
  second = open_page()
  first.click("Grind ink into C")
  wait(3s)
  expect history(first).size == 2 and history(second) == history(first)
}

test "a tab that has missed another's moves doesn't take one of them back" {
  tab = open_game(star("A"))
  newer = star("A B C")
  receive(tab, newer, is_heard: false)
  tab.click("Take back")
  expect has_saved(tab, newer)
}

test "whatever a stale tab tries, it leaves the newer game alone, and shows it" {
  set_time_limit(5m)
  tries: List<(Game, List<Text>)> = [
    (star(), ["Grind ink into G"]),
    (star(), ["Open F–G"]),
    (star("A"), ["Take back"]),
    (star(), ["New game", "Begin"]),
    (star(), ["Studies", "A gift"]),
    (in_study(:measure, "A C B B"), ["Try again"]),
    (in_study(:measure, "C A B B"), ["Next study"]),
    (finished_pond(), ["Play again"]),
    // Here it's the rival that's about to move.
    (against(star(), :student, playing: :black), []),
  ]

  (shown, controls) = tries[each(0..tries.size)]
  tab = open_game(shown)
  newer = star("D E")
  receive(tab, newer, is_heard: false)
  for control in controls { tab.click(control) }
  if controls.is_empty() { wait(2s) }
  expect has_saved(tab, newer) and history(tab).size == 2
}

test "a hint shows a move without making it, and lapses when the game moves on" {
  set_time_limit(120s)
  tab = open_game(star("B A"))
  tab.press("h")
  wait(1s)
  expect prompt(tab)[0].starts_with("Hint: ") and history(tab).size == 2
  tab.press("u")
  expect not prompt(tab)[0].starts_with("Hint: ") and history(tab).size == 1
}

table first_move_of(skill: Skill) -> Str {
  :novice  => "Open D–F"
  :student => "Open A–B"
  :master  => "Grind ink into B"
}

test "the opponent that was chosen is the one that plays" {
  set_time_limit(120s)
  skill = each(Skill.novice, Skill.student, Skill.master)
  tab = open_game(against(telling_tray(), skill, playing: :black))
  wait(2s)
  expect history(tab).map(line => line.cut('.').0) == [first_move_of(skill)]
}

test "a hint is the Master's move, whoever the opponent is" {
  set_time_limit(120s)
  tab = open_game(against(telling_tray(), :novice))
  tab.click("Hint")
  wait(200ms)
  expect tab.texts(css(".prompt strong")) == ["{first_move_of(:master)}."]
}

test "on the Star and the Pond, the hint and the Master both make the only winning move" {
  set_time_limit(120s)
  (ending, dish, win) = each((star_ending(), "J", "Open K–L"), (pond_ending(), "A", "Open H–I"))
  tab = open_game(ending)
  tab.press_in("Grind ink into {dish}", "h")
  wait(200ms)
  expect prompt(tab)[0].starts_with("Hint: {win}.") and tab.is_focused(win)
  tab.press("enter")
  expect history(tab).size == ending.moves.size + 1 and history(tab)[0].starts_with("{win}.")

  receive(tab, against(ending, :master, playing: :black))
  wait(2s)
  expect history(tab).size == ending.moves.size + 1 and history(tab)[0].starts_with("{win}.")
}
