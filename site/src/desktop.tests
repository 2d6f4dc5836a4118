// What fits in a desktop's window.
import test_tabs { css }
import ./helpers { blossom, first_leg, game_x, history, open_game, open_page, pond, receive }
import ./phone { expect_steady_totals }

with test_tabs

test "a desktop has a tray as tall as its window, with a column of 23rem beside it" {
  set_time_limit(120s)
  tab = open_game(pond())
  for (width, height, tray) in [(1280, 800, 768.0), (1024, 600, 568.0), (1280, 450, 544.0)] {
    tab.resize(width, height)
    expect tab.bounding_box(css("canvas")).width == tray
    expect tab.bounding_box(css(".panel")).width == 368.0
  }
}

test "a match's totals show without scrolling, and the buttons stay put" {
  set_time_limit(120s)
  expect_steady_totals((1280, 800))
}

test "in a short desktop window, a match has as much room for its moves as one game" {
  set_time_limit(120s)
  tab = open_game(pond())
  tab.resize(1024, each(600, 720))
  room = [blossom(0, game_x), first_leg(game_x)].map(game => {
    receive(tab, game)
    tab.bounding_box(css(".history ol")).height
  })

  expect 20.0 < room[0] <= room[1]
}

test "zoomed to 320 by 180, a click in the middle of G pours into G" {
  set_time_limit(120s)
  tab = open_page()
  tab.resize(320, 180)
  tab.click("Grind ink into G")
  expect history(tab) == ["Grind ink into G. Makes G even, at 2/4 ink."]
  expect not tab.overflows_horizontally(css("html"))
}
