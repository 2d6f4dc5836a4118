import json
import test_tabs { BrowserTab, css, role, wait }
import ./game { Game, Rival }
import ./helpers { history, open_game, prompt, two_players }

with test_tabs

test "the arrows go on from a gate that the rival has opened" {
  set_time_limit(120s)
  rival = Rival { side: :black, skill: :student }
  tab = open_game(Game { opening: :dealt(:blossom, 3), rival })
  tab.focus("Open A–B")
  wait(2s)
  expect history(tab)[0].starts_with("Open A–B.")
  tab.press("right")
  expect tab.is_focused("Add water to B")
}

type Removal = by_key | by_click | opened_elsewhere | joined_round | sealed | smaller_tray

test "the arrows still work, however the focused gate goes" {
  set_time_limit(120s)
  tab = open_game(two_players())
  tab.focus("Open K–L")
  match Removal.all[each(0..Removal.all.size)] {
    :by_key => tab.press("enter")
    :by_click => tab.click("Open K–L")
    :opened_elsewhere => receive(tab, two_players([:open(22)]))
    :joined_round => receive(tab, two_players([:open(17), :open(18)]))
    :sealed => receive(tab, two_players([:pour(11)]))
    :smaller_tray => receive(tab, Game { opening: :study(:measure), rival: none })
  }

  expect not tab.is_visible(role(:button, "Open K–L"))
  tab.press("up")
  expect tab.count(css(".board button:focus")) == 1
}

fn receive(tab: BrowserTab, game: Game) { tab.store(:local, "game", json.encode(game)) }

// The hint here is to grind ink into B.
const blossom = Game { opening: :dealt(:blossom, 3), rival: none }

test "a hint takes the focus on the tray, and Enter plays it" {
  set_time_limit(120s)
  tab = open_game(blossom)
  tab.press_in("Grind ink into G", "h")
  wait(200ms)
  expect prompt(tab)[0].starts_with("Hint: Grind ink into B.") and history(tab).is_empty()
  expect tab.is_focused("Grind ink into B")
  tab.press("enter")
  expect history(tab) == ["Grind ink into B. Tips B to Black, at 2/3 ink."]
}

test "a hint leaves the focus alone when it's off the tray" {
  set_time_limit(120s)
  tab = open_game(blossom)
  tab.press_in("Hint", "enter")
  wait(200ms)
  expect prompt(tab)[0].starts_with("Hint: Grind ink into B.") and history(tab).is_empty()
  expect tab.is_focused("Hint")
}
