import test_tabs { css, wait }
import ./helpers { button_for, history, open_game, prompt, star }

with test_tabs

test "pointing at a move says what it would do, until the pointer leaves" {
  tab = open_game(star())
  advice = prompt(tab)
  tab.hover("Grind ink into G")
  expect prompt(tab) == [
    "Grind ink into G. Makes G even, at 2/4 ink.",
    "G holds 1 ink and 2 water. It has room for 2 more.",
  ]
  tab.hover("Open A–D")
  expect prompt(tab) == ["Open A–D. Tips D to Clear, at 3/8 ink."]
  tab.hover(css("h1"))
  expect prompt(tab) == advice and history(tab).is_empty()
}

test "a finger has to tap the same move twice, for every move" {
  set_time_limit(120s)
  tab = open_game(star())
  tab.tap("Grind ink into G")
  tab.tap("Grind ink into C")
  expect history(tab).is_empty() and tab.is_visible("Tap it again to play.")
  tab.tap("Grind ink into C")
  tab.tap("Add water to C")
  expect history(tab) == ["Grind ink into C. Leaves C pale, at 1/3 ink."]
}

test "a press that slides off its dish plays nothing" {
  tab = open_game(star())
  tab.hover("Grind ink into G")
  tab.pointer_down()
  tab.point_at("Grind ink into H", 50.0, 50.0)
  tab.pointer_up()
  expect history(tab).is_empty()
}

test "the page finds a mix that tips several dishes, and it does tip them" {
  tab = open_game(star())
  for move in ["Open F–I", "Open F–G"] { tab.click(move) }
  tab.hover(css("h1"))
  expect tab.is_visible("Open B–F to tip 3 dishes at once.")
  tab.click("Open B–F")
  expect history(tab)[0] == "Open B–F. Tips F, G and I to Black, at 7/13 ink."
}

test "the arrow keys walk over dishes and gates, and Enter plays" {
  tab = open_game(star())
  tab.focus("Grind ink into F")
  for key in ["right", "right", "right", "enter"] { tab.press(key) }
  expect history(tab) == ["Open G–H. Makes G and H even, at 3/6 ink."]
  expect tab.is_focused("Add water to G")
}

test "a hint that comes after the next move leaves the preview alone" {
  tab = open_game(star())
  tab.press("h")
  tab.click("Grind ink into C")
  tab.hover("Open A–D")
  expect tab.attribute("Hint", "aria-busy") == "true"
  wait(200ms)
  expect prompt(tab) == ["Open A–D. Tips D to Clear, at 3/8 ink."]
}

test "however the game moves on and the next move is aimed at, a late hint changes nothing" {
  set_time_limit(120s)
  tab = open_game(star("B D"))
  tab.press("h")
  for control in each("Grind ink into C", "Take back", "Studies,A gift").split(',') {
    tab.click(control)
  }

  match each(0..3) {
    0 => tab.hover("Add water to A")
    1 => tab.focus("Add water to A")
    else => tab.tap("Add water to A")
  }

  shown = prompt(tab)
  expect shown[0].starts_with("Add water to A.") and tab.attribute("Hint", "aria-busy") == "true"
  wait(200ms)
  expect prompt(tab) == shown
}

test "a dish that has just been poured into can be pointed at again" {
  tab = open_game(star())
  tab.click("Grind ink into G")
  tab.point_at("Add water to G", 50.0, 50.0)
  expect prompt(tab)[0] == "Add water to G. Seals G for Clear, at 2/5 ink."
}

test "a mouse that moves within a dish shows what a click would do, whatever came before" {
  set_time_limit(120s)
  tab = open_game(star("B A"))
  dish = button_for(tab, "C")
  tab.hover(dish)
  match each(0..4) {
    0 => tab.click(dish)
    1 => tab.focus("Grind ink into K")
    2 => tab.press_in("Grind ink into K", "enter")
    else => tab.press("h")
  }

  wait(200ms)
  tab.point_at(dish, 50.0, 50.0)
  shown = prompt(tab)[0].replace("Hint: ", "")
  tab.click(dish)
  expect history(tab)[0] == shown
}
