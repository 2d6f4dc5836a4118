import test_tabs { BrowserTab }
import ./helpers { history, open_game, two_players }

with test_tabs

fn hold(tab: BrowserTab, key: Str) {
  tab.key_down(key)
  for _ in 0..3 { tab.key_repeat(key) }
  tab.key_up(key)
}

test "holding U takes back one move, and not the whole game" {
  tab = open_game(two_players([:pour(0), :pour(1), :pour(2), :pour(3)]))
  hold(tab, "u")
  expect history(tab).size == 3
}
