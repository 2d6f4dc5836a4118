import test_tabs { BrowserTab, becomes_true, css, role, wait }
import ./helpers {
  against, between_friends, get_hint, history, midgame, open_game, prompt, receive, scores, star,
  star_ending, telling_tray,
}

with test_tabs

test "the arrows go on from a gate that the rival has opened" {
  set_time_limit(120s)
  tab = open_game(against(telling_tray(), :student, playing: :black))
  tab.focus("Open A–B")
  wait(2s)
  expect history(tab)[0].starts_with("Open A–B.")
  tab.press("right")
  expect tab.is_focused("Add water to B")
}

type Removal = by_key | by_click | opened_elsewhere | joined_round | sealed | smaller_tray

test "the arrows still work, however the focused gate goes" {
  set_time_limit(120s)
  tab = open_game(star())
  tab.focus("Open K–L")
  match Removal.all[each(0..Removal.all.size)] {
    :by_key => tab.press("enter")
    :by_click => tab.click("Open K–L")
    :opened_elsewhere => receive(tab, star("K–L"))
    :joined_round => receive(tab, star("H–K H–L"))
    :sealed => receive(tab, star("L"))
    :smaller_tray => receive(tab, between_friends(:study(:measure)))
  }

  expect not tab.is_visible(role(:button, "Open K–L"))
  tab.press("up")
  expect tab.count(css(".board button:focus")) == 1
}

test "a hint takes the focus on the tray, and Enter plays it" {
  set_time_limit(120s)
  tab = open_game(telling_tray())
  tab.press_in("Grind ink into G", "h")
  wait(200ms)
  expect prompt(tab)[0].starts_with("Hint: Grind ink into B.") and history(tab).is_empty()
  expect tab.is_focused("Grind ink into B")
  tab.press("enter")
  expect history(tab) == ["Grind ink into B. Tips B to Black, at 2/3 ink."]
}

test "a hint leaves the focus alone when it's off the tray" {
  set_time_limit(120s)
  tab = open_game(telling_tray())
  tab.press_in("Hint", "enter")
  wait(200ms)
  expect prompt(tab)[0].starts_with("Hint: Grind ink into B.") and history(tab).is_empty()
  expect tab.is_focused("Hint")
}

// The focus is then on the tray, but on none of its buttons.
fn click_the_wood(tab: BrowserTab) {
  tab.point_at(css(".targets"), 20.0, 20.0)
  tab.pointer_down()
  tab.pointer_up()
}

type Appearance =
  | asked_on_a_dish
  | asked_on_a_gate
  | asked_on_the_wood
  | asked_on_the_way_in
  | asked_again
  | uncovered
  | left_for_the_wood
  | pointed_at
  | taken_back_to

test "however a hint appears, Enter on the tray plays it" {
  set_time_limit(5m)
  (game, hinted, dish, gate) = each(
    (telling_tray(), "Grind ink into B", "Grind ink into G", "Open F–G"),
    (star_ending(), "Open K–L", "Grind ink into J", "Open K–M"),
  )

  tab = open_game(game)
  way = Appearance.all[each(0..Appearance.all.size)]
  if way is :asked_again | :uncovered | :left_for_the_wood | :pointed_at | :taken_back_to {
    get_hint(tab)
  }

  match way {
    :asked_on_a_dish | :asked_again => tab.press_in(dish, "h")
    :asked_on_a_gate => tab.press_in(gate, "h")
    :asked_on_the_wood => {
      click_the_wood(tab)
      tab.press("h")
    }
    :asked_on_the_way_in => {
      tab.press_in("Hint", "enter")
      tab.focus(dish)
    }
    :uncovered => {
      tab.focus(dish)
      tab.hover(gate)
      tab.hover(css("h1"))
    }
    :left_for_the_wood => {
      tab.focus(dish)
      click_the_wood(tab)
    }
    :pointed_at => {
      tab.focus(dish)
      tab.hover(hinted)
    }
    :taken_back_to => {
      tab.press_in(dish, "enter")
      tab.press("u")
    }
  }

  expect becomes_true(200ms, () => tab.attribute("Hint", "aria-busy") != "true")
  shown = prompt(tab)[0]
  expect shown.starts_with("Hint: {hinted}.") and history(tab).size == game.moves.size
  tab.press("enter")
  expect history(tab).first().map(line => "Hint: {line}") == shown
}

test "the arrows and Tab go on from a hint, and it doesn't pull them back" {
  set_time_limit(120s)
  tab = open_game(telling_tray())
  tab.focus("Grind ink into G")
  get_hint(tab)
  for (key, move) in [
    ("left", "Open A–B"), ("left", "Grind ink into A"), ("tab", "Grind ink into B"),
    ("tab", "Grind ink into C"),
  ] {
    tab.press(key)
    wait(200ms)
    expect tab.is_focused(move) and tab.texts(css(".prompt strong")) == ["{move}."]
  }

  tab.press("?")
  expect tab.is_focused(role(:heading, "Mix it to your shade"))
  tab.press("escape")
  expect tab.is_focused("Grind ink into C")
}

test "a hint leaves the focus alone if it has left the tray meanwhile" {
  set_time_limit(120s)
  tab = open_game(telling_tray())
  tab.press_in("Grind ink into G", "h")
  tab.focus("Studies")
  expect tab.attribute("Hint", "aria-busy") == "true"
  wait(200ms)
  expect prompt(tab)[0].starts_with("Hint: ") and tab.is_focused("Studies")
}

test "a hint that's dropped as late moves nothing" {
  set_time_limit(120s)
  tab = open_game(telling_tray())
  tab.press_in("Grind ink into G", "h")
  tab.press("enter")
  expect tab.attribute("Hint", "aria-busy") == "true"
  wait(200ms)
  expect tab.is_focused("Add water to G") and history(tab).size == 1
}

test "a finger still taps twice on a hint that has the focus" {
  set_time_limit(120s)
  tab = open_game(telling_tray())
  tab.tap(each("Grind ink into G", "Grind ink into B"))
  get_hint(tab)
  expect tab.is_focused("Grind ink into B")
  tab.tap("Grind ink into B")
  expect history(tab).is_empty() and tab.is_visible("Tap it again to play.")
  tab.tap("Grind ink into B")
  expect history(tab) == ["Grind ink into B. Tips B to Black, at 2/3 ink."]
}

test "Enter and Space play the move under the mouse, and not the one with the focus" {
  set_time_limit(120s)
  (pointed, key, played) = each(
    ("Grind ink into G", "enter", "Grind ink into G. Tips G to Black, at 2/3 ink."),
    ("Open D–G", "space", "Open D–G. Tips G to Clear, at 2/6 ink."),
  )

  tab = open_game(midgame())
  tab.focus("Grind ink into A")
  tab.hover(pointed)
  tab.press(key)
  expect history(tab).size == 7 and history(tab)[0] == played
  expect scores(tab)[0] == "2" and scores(tab)[2] == "1"
}

test "a sealed dish puts no move on show, so Enter plays the one with the focus" {
  set_time_limit(120s)
  tab = open_game(midgame())
  tab.click("Grind ink into B")
  expect history(tab).size == 6 and prompt(tab) == ["B is sealed for Clear, at 2/5 ink."]
  tab.focus("Grind ink into F")
  tab.hover("Grind ink into C")
  expect prompt(tab) == ["C is sealed for Black, at 4/5 ink."]
  tab.press("enter")
  expect history(tab).size == 7 and history(tab)[0] == "Grind ink into F. Makes F even, at 2/4 ink."
}

test "Enter and Space play a first tap that's on show" {
  set_time_limit(120s)
  tab = open_game(midgame())
  tab.focus("Grind ink into A")
  tab.tap("Grind ink into G")
  expect tab.is_visible("Tap it again to play.")
  tab.press(each("enter", "space"))
  expect history(tab).size == 7 and history(tab)[0].starts_with("Grind ink into G.")
}

test "a screen reader's press plays the dish that it names, whatever is on show" {
  set_time_limit(120s)
  tab = open_game(midgame())
  tab.focus("Grind ink into F")
  tab.hover("Grind ink into G")
  tab.fire_event("Grind ink into F", "click")
  expect history(tab)[0] == "Grind ink into F. Makes F even, at 2/4 ink."
}

test "off the tray, Enter presses the button that has the focus, whatever is on show" {
  set_time_limit(120s)
  tab = open_game(midgame())
  tab.hover("Grind ink into G")
  tab.press_in("Take back", "enter")
  expect history(tab).size == 5
}

test "Left is the browser's while Alt, Ctrl or Meta is held" {
  set_time_limit(120s)
  tab = open_game(star())
  tab.focus("Grind ink into G")
  for chord in ["alt+left", "ctrl+left", "meta+left"] {
    tab.press(chord)
    expect tab.is_focused("Grind ink into G")
  }

  tab.press("left")
  expect tab.is_focused("Open F–G")
}
