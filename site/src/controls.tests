import test_tabs { BrowserTab, wait }
import ./helpers { history, open_game, saved_text, star }

with test_tabs

fn hold(tab: BrowserTab, key: Str) {
  tab.key_down(key)
  for _ in 0..3 { tab.key_repeat(key) }
  tab.key_up(key)
}

test "holding U takes back one move, and not the whole game" {
  tab = open_game(star("A B C D"))
  hold(tab, "u")
  expect history(tab).size == 3
}

fn save_after(steps: fn(BrowserTab)) -> Text {
  tab = open_game(star("A B D E"))
  steps(tab)
  wait(200ms)
  save = saved_text(tab)
  tab.close()
  save
}

test "a key that's held does just what one press does to the game" {
  set_time_limit(5m)
  var presses = commands.map(it => ("Hint", "{it.keys}"))
  for control in ["Grind ink into C", "Open F–G", "Take back", "New game", "Studies"] {
    presses.push((control, "enter"))
  }

  for (control, key) in presses {
    held = save_after(tab => {
      tab.focus(control)
      hold(tab, key)
    })

    expect held == save_after(tab => tab.press_in(control, key))
  }
}
