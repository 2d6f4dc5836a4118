// A save holds only a seed or a study's name, and moves that go by number. So these trays are part
// of its format: if one changes, so do the sealed dishes in people's saved games. Don't update what
// these tests expect. To deal in another way, add a case to `Opening`, and keep the old one.
import json
import test_tabs
import ./deal { Shape }
import ./game { Game, Rival }
import ./helpers { first_leg, headline, open_save, scores, second_leg }
import ./study { Study }
import ./tray { Tray }
import ./words { letter }

fn saved_tray(opening: Str) -> Tray {
  json.decode<Game>(`{"opening":` + opening + `,"moves":[]}`).tray()
}

fn saved_deal(shape: Shape, seed: u32) -> Tray {
  saved_tray(`{"dealt":["` + shape.name + `",` + "{seed}]}")
}

// Each dish's pool, as its ink and then its water.
fn contents(tray: Tray) -> Text {
  tray.dishes().map(dish => "{tray.pool(dish).ink},{tray.pool(dish).water}").join(" ")
}

fn channels(tray: Tray) -> Text {
  tray.channels.map(it => letter(it.from) + letter(it.to)).join(" ")
}

fn dealt(shape: Shape, seed: u32) -> Text { contents(saved_deal(shape, seed)) }

test "a saved seed deals the dishes that it always has" {
  expect dealt(:blossom, 0) == "3,1 3,0 1,2 2,1 1,1 1,3 0,3"
  expect dealt(:blossom, 4294967295) == "3,1 3,0 0,3 1,1 1,3 2,1 1,2"
  expect dealt(:star, 0) == "1,2 2,0 1,2 3,1 2,1 3,0 1,2 0,2 1,3 0,3 2,1 0,4 4,0"
  expect dealt(:star, 4294967295) == "4,0 1,2 1,3 1,2 0,2 2,1 2,1 2,0 0,4 1,2 3,1 3,0 0,3"
  expect dealt(:pond, 0)
    == "0,2 0,3 0,3 0,4 1,2 3,0 4,0 1,2 1,2 1,3 2,1 2,1 3,1 3,0 1,2 1,3 2,1 3,1 2,0"
  expect dealt(:pond, 4294967295)
    == "4,0 0,3 0,2 2,1 2,1 1,3 2,0 1,2 3,0 3,0 1,2 2,1 1,2 0,3 3,1 1,2 0,4 3,1 1,3"
}

test "a dealt tray numbers its channels as it always has" (shape: Shape, seed: u32) {
  tray = saved_deal(shape, seed)
  expect tray.turn == :black
  expect channels(tray) == match shape {
    :blossom => "AB AC AD BD BE CD CF DE DF DG EG FG"
    :star => "AC AD BC BF CD CF CG DE DG DH EH FG FI FJ GH GJ GK HK HL IJ JK JM KL KM"
    :pond => "AB AD AE BC BE BF CF CG DE DH DI EF EI EJ FG FJ FK GK GL HI HM "
      + "IJ IM IN JK JN JO KL KO KP LP MN MQ NO NQ NR OP OR OS PS QR RS"
  }
}

test "a saved study has the tray that it always had" {
  for study in Study.all {
    tray = saved_tray(`{"study":"` + study.name + `"}`)
    expect "{tray.turn.name}: {contents(tray)}: {channels(tray)}" == match study {
      :measure => "black: 1,3 2,1 2,2: AB AC BC"
      :spare => "black: 1,3 1,2 3,0: AB AC BC"
      :gift => "clear: 0,3 1,2 4,0 2,1: AB AC BC BD CD"
      :crossing => "black: 1,2 1,3 1,2 2,2 4,0: AB AC BC CD CE DE"
      :shoulder => "clear: 3,1 0,4 2,2 3,0 1,2: AB AC AD BD BE CD DE"
      :grays => "black: 2,2 2,2 3,0 0,4 4,0 0,4 2,2: AB AC AD BD BE CD CF DE DF DG EG FG"
    }
  }
}

// The first version of the page wrote this.
pub const whole_game = `{"opening":{"dealt":["pond",4000000000]},`
  + `"rival":{"side":"clear","skill":"student"},"moves":[`
  + `{"open":22},{"open":37},{"open":7},{"open":39},{"pour":15},{"pour":15},{"pour":15},`
  + `{"pour":13},{"pour":13},{"pour":7},{"pour":7},{"open":0},{"pour":0},{"pour":5},`
  + `{"pour":11},{"pour":11},{"pour":14},{"pour":14},{"pour":0},{"open":2},{"pour":2},`
  + `{"pour":2},{"pour":2},{"pour":2},{"pour":0},{"pour":0},{"pour":0},{"pour":0},`
  + `{"pour":0},{"pour":3},{"open":10},{"pour":3},{"pour":3},{"pour":3},{"pour":3},`
  + `{"pour":16},{"pour":16},{"pour":9},{"pour":3},{"open":16},{"pour":5},{"pour":5}]}`

test "a whole saved game seals every dish as it did" {
  game = json.decode<Game>(whole_game)
  expect game.turns().size == 42
  expect contents(game.tray())
    == "6,9 6,9 6,4 10,5 6,9 5,5 6,4 3,2 10,5 3,2 5,5 2,3 10,5 3,2 4,6 5,5 1,4 4,6 5,5"
}

test "the page opens that game with the same result" with test_tabs {
  set_time_limit(120s)
  tab = open_save(whole_game)
  expect headline(tab) == "Black wins, 8 to 7" and tab.is_visible("You have beaten the Student.")
  expect scores(tab) == ["8", "0 leaning", "7", "0 leaning"] and tab.is_visible("4 for neither")
}

test "that game is no part of a match, and is saved just as it was" {
  game = json.decode<Game>(whole_game)
  expect game.leg is none and json.encode(game) == whole_game
}

test "a saved match has the moves and the rival of the game on the table" {
  start = `{"opening":{"dealt":["blossom",0]},"rival":{"side":"black","skill":"novice"},`
  rival = Rival { side: :black, skill: :novice }
  expect json.decode<Game>(start + `"moves":[{"pour":0}],"leg":"first"}`)
    == Game { ..first_leg("A"), rival }
  expect json.decode<Game>(start + `"moves":[{"pour":0}],"leg":{"second":[{"open":5}]}}`)
    == Game { ..second_leg("C–D", "A"), rival }
}
