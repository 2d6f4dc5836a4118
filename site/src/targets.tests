import test_tabs { wait }
import ./game { Game, Rival }
import ./helpers { history, open_game }

with test_tabs

test "the arrows go on from a gate that the rival has opened" {
  set_time_limit(120s)
  rival = Rival { side: :black, skill: :student }
  tab = open_game(Game { opening: :dealt(:blossom, 3), rival })
  tab.focus("Open A–B")
  wait(2s)
  expect history(tab)[0].starts_with("Open A–B.")
  tab.press("right")
  expect tab.is_focused("Add water to B")
}
