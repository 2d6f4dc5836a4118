// Swapping sides with the opponent, as the page does it.
import test_tabs { BrowserTab, css, wait }
import ./game { Game }
import ./helpers {
  against, blossom, first_leg, game_y, get_hint, has_saved, headline, history, in_study, midgame,
  names, open_game, open_page, prompt, receive, saved_game, second_leg, standing,
}
import ./search { Skill }

with test_tabs

fn dishes(tab: BrowserTab) -> List<Text> {
  List.filled_by(7, dish => tab.attribute(css("#dish-{dish}"), "aria-description") else "")
}

fn sealed(tab: BrowserTab) -> List<Text> { tab.texts(css(".score strong")) }
fn last_move(tab: BrowserTab) -> Text { "{history(tab)[0].cut('.').0}" }

test "on a first visit, a swap has the Novice open, and leaves me nothing to lose" {
  set_time_limit(120s)
  tab = open_page()
  tab.click("Swap sides")
  expect names(tab) == ["Black · Novice", "Clear · you"]
  expect headline(tab) == "Black is thinking…" and tab.is_disabled("Swap sides")
  wait(2s)
  expect history(tab).size == 1 and last_move(tab) == "Open B–C"
  expect headline(tab) == "Your move, as Clear" and tab.is_disabled("Take back")
  tab.click("New game")
  expect tab.count(css("dialog .warning")) == 0 and tab.is_checked("Clear")
}

test "a swap changes only the names, and after its pause the opponent plays my old side" {
  set_time_limit(120s)
  (skill, move) = each(
    (Skill.student, "Grind ink into G"),
    (Skill.master, "Open A–D"),
    (Skill.novice, "Grind ink into F"),
  )

  tab = open_game(against(midgame(), skill))
  (held, listed) = (dishes(tab), history(tab))
  tab.click("Swap sides")
  expect names(tab) == ["Black · {skill.title}", "Clear · you"] and sealed(tab) == ["2", "1"]
  wait(1s)
  expect dishes(tab) == held and history(tab) == listed and listed.size == 6
  wait(1s)
  expect last_move(tab) == move and history(tab)[1..] == listed
}

test "take back goes to the last move of the side that I hold, and only a swap undoes a swap" {
  set_time_limit(120s)
  tab = open_game(against(midgame(), :student))
  (held, listed) = (dishes(tab), history(tab))
  tab.click("Swap sides")
  wait(2s)
  tab.click("Take back")
  expect history(tab) == listed[1..] and dishes(tab)[4].starts_with("E holds 4 ink and 0 water.")
  expect sealed(tab) == ["1", "1"] and headline(tab) == "Your move, as Clear"
  tab.click("Swap sides")
  wait(2s)
  expect dishes(tab) == held and history(tab) == listed and headline(tab) == "Your move, as Black"
}

test "the ending and Play again go by the side that I hold" {
  set_time_limit(120s)
  tab = open_game(against(blossom(0, "C–D C C C C F A G G B B E"), :master))
  tab.click("Swap sides")
  wait(2s)
  expect last_move(tab) == "Grind ink into E"
  tab.click("Add water to E")
  expect headline(tab) == "Clear wins, 3 to 2" and prompt(tab) == ["You have beaten the Master."]
  expect tab.is_disabled("Swap sides")
  tab.click("Play again")
  expect names(tab) == ["Black · Master", "Clear · you"]
}

test "whenever a swap can't be made, its button is disabled and S does nothing" {
  set_time_limit(120s)
  game = each(
    midgame(),
    in_study(:measure),
    against(midgame(), :student, playing: :black),
    against(blossom(0, game_y), :master, playing: :black),
    against(second_leg(game_y, "A F B B D D"), :master),
  )

  tab = open_game(game)
  shown = tab.screen()
  tab.press("s")
  expect tab.is_disabled("Swap sides") and tab.screen() == shown
  expect has_saved(tab, game)
}

test "in game 1 of a match the totals follow a swap, and game 2 gives me the other side" {
  set_time_limit(120s)
  tab = open_game(against(first_leg("A D B D B E G E G C C E"), :master))
  expect standing(tab) == ["Game 1 of 2 · You 2, Master 4"]
  tab.click("Swap sides")
  expect standing(tab) == ["Game 1 of 2 · You 4, Master 2"]
  wait(2s)
  expect prompt(tab) == ["You have beaten the Master."]
  tab.click("Play the return game")
  expect names(tab) == ["Black · you", "Clear · Master"] and tab.is_disabled("Swap sides")
  expect standing(tab) == ["Game 2 of 2 · You 5, Master 2"]
}

test "a swap outlasts a reload, and two tabs that both see it make one reply" {
  set_time_limit(120s)
  first = open_game(against(midgame(), :student))
  second = open_page()
  first.click("Swap sides")
  first.reload()
  for tab in [first, second] { expect names(tab) == ["Black · Student", "Clear · you"] }
  wait(3s)
  for tab in [first, second] {
    expect history(tab).size == 7 and headline(tab) == "Your move, as Clear"
  }
}

test "a tab that missed a swap and its reply catches up, and doesn't swap back" {
  set_time_limit(120s)
  first = open_game(against(midgame(), :student))
  first.click("Swap sides")
  wait(2s)
  newer = saved_game(first)

  // This puts the second tab back before the swap, with the newer save that it hasn't heard of.
  second = open_page()
  receive(second, against(midgame(), :student))
  receive(second, newer, is_heard: false)
  expect headline(second) == "Your move, as Black"
  second.click("Swap sides")
  for tab in [second, first] {
    for _ in 0..2 {
      expect history(tab).size == 7 and headline(tab) == "Your move, as Clear"
      tab.reload()
    }
  }
}

test "a held S drops the hint at once, and swaps once" {
  set_time_limit(120s)
  tab = open_game(against(midgame(), :student))
  tab.press_in(each("Grind ink into A", "Hint"), "h")
  wait(200ms)
  expect prompt(tab)[0].starts_with("Hint: ")
  tab.key_down("s")
  expect prompt(tab) == ["It's weighing every pour and every mix."]
  for _ in 0..6 {
    wait(500ms)
    tab.key_repeat("s")
  }

  tab.key_up("s")
  expect history(tab).size == 7 and headline(tab) == "Your move, as Clear"
}

test "a hint or a first tap doesn't come back, even if swaps lead to the very same game" {
  set_time_limit(120s)
  tab = open_game(against(midgame(), :student))
  advice = prompt(tab)
  if each(true, false) { tab.press("h") } else { tab.tap("Grind ink into A") }

  wait(200ms)
  expect prompt(tab)[0].starts_with("Hint: ") or tab.is_visible("Tap it again to play.")
  tab.press("s")
  expect prompt(tab) == ["It's weighing every pour and every mix."]
  for key in ["u", "s"] { tab.press(key) }
  wait(2s)
  expect history(tab).size == 6 and prompt(tab) == advice
}

test "a resting mouse keeps its aim through a swap and the reply" {
  set_time_limit(120s)
  tab = open_game(against(midgame(), :student))
  tab.focus("Swap sides")
  tab.hover("Grind ink into F")
  tab.press("s")
  expect headline(tab) == "Black is thinking…"
  expect prompt(tab) == ["F holds 1 ink and 2 water. It has room for 2 more."]
  wait(2s)
  expect last_move(tab) == "Grind ink into G"
  expect prompt(tab)[0] == "Add water to F. Leaves F pale, at 1/4 ink."
}

test "a hint that's still on its way when I swap never shows" {
  set_time_limit(120s)
  tab = open_game(against(midgame(), :student))
  for key in ["h", "s"] { tab.press(key) }
  expect tab.attribute("Hint", "aria-busy") == "true"
  wait(200ms)
  expect prompt(tab) == ["It's weighing every pour and every mix."]
}

test "an S that's refused leaves a hint alone" {
  set_time_limit(120s)
  tab = open_game(midgame())
  get_hint(tab)
  tab.press("s")
  expect prompt(tab)[0].starts_with("Hint: ")
}

test "S swaps nothing with Ctrl held, or behind a dialog" {
  set_time_limit(120s)
  tab = open_game(against(midgame(), :student))
  tab.press("ctrl+s")
  tab.click("New game")
  tab.press("s")
  tab.click("Cancel")
  expect headline(tab) == "Your move, as Black"
}

test "How to play explains a swap, and lists its key" {
  set_time_limit(120s)
  tab = open_game(against(midgame(), :student))
  tab.click("How to play")
  expect tab.is_visible("Swapping sides") and tab.has_text(css("dialog"), "A swap isn't a move")
  expect tab.has_text(css("dialog dl"), "Swap sides") and tab.texts(css("dialog kbd")).has("S")
}
