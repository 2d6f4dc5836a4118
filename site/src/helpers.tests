import json
import test_tabs { BrowserTab, css, open_blank_tab }
import ./deal { Shape }
import ./game { Game, Leg }
import ./layout { Layout }
import ./tray { Channel, Move }

// Most page tests play on this tray. Each dish has its ink, and then its water.
//
//                 A 0,4
//     B 4,0   C 0,2   D 3,1   E 0,3
//         F 1,2   G 1,2   H 2,1
//     I 1,2   J 3,0   K 2,0   L 1,3
//                 M 2,1
pub fn two_players(moves: List<Move> = []) -> Game {
  Game { opening: :dealt(:star, 1), rival: none, moves }
}

// A pour into each of these dishes in turn.
pub fn pours(letters: Str) -> List<Move> { letters.bytes.map(it => Move.pour(Int(it) - Int('A'))) }

// Moves as in "C–D A", where a pair is a mix and a letter is a pour.
pub fn written(moves: Str, layout: Layout = Shape.blossom.layout()) -> List<Move> {
  moves.words().list().map(word => {
    (from, to) = (Int(word[0]) - Int('A'), Int(word[word.size - 1]) - Int('A'))
    channel = layout.channels.find(Channel { from, to })
    if from == to { Move.pour(from) } else { Move.open(channel else panic("no such channel")) }
  })
}

// Two whole games on the Blossom's seed 0. In X, Black has 2 dishes and Clear 3, and C and D are
// sealed for neither. In Y, Black has 2 and Clear 5.
pub const game_x = "C–D C C C C F A G G B B E E E"
pub const game_y = "A D B D B E G E G C C E F"

// A match between friends on that deal, in its first game or its second.
pub fn first_leg(moves: Str) -> Game {
  Game { opening: :dealt(:blossom, 0), rival: none, moves: written(moves), leg: Leg.first }
}

pub fn second_leg(first_moves: Str, moves: Str) -> Game {
  Game { ..first_leg(moves), leg: Leg.second(written(first_moves)) }
}

// On the Blossom's seed 42, Black can now lose by 3 to 4, or put that off and lose every dish.
pub const close_ending = "E–G D–F D E B–E B B B B A–D A–C A B A A A"

// Black is to move, and leads 2 to 1. B, C and E are sealed.
pub fn midgame() -> Game {
  Game { opening: :dealt(:blossom, 42), rival: none, moves: pours("EBCBDE") }
}

// Black is 3 to 6 behind, with J, K, L and M unsealed. Only Open K–L wins.
pub fn star_ending() -> Game { two_players(pours("ABCICCDEEFFGGHHI")) }

// Black is 6 to 9 behind, with A, D, H and I unsealed. Only Open H–I wins.
pub fn pond_ending() -> Game {
  Game { opening: :dealt(:pond, 1), rival: none, moves: pours("BCCCEEFFFGGJKKLLMMONNOPQQRRS") }
}

pub fn open_game(game: Game) -> BrowserTab { open_save(json.encode(game)) }

pub fn open_save(save: Str) -> BrowserTab {
  tab = open_blank_tab()
  tab.store(:local, "game", save)
  tab.set_frame_rate(5)
  tab.visit("/")
  tab
}

pub fn saved_game(tab: BrowserTab) -> Game {
  json.decode<Game>(tab.stored(:local, "game") else panic("nothing was saved"))
}

// Clicks each of these moves in turn.
pub fn play(tab: BrowserTab, moves: Str) {
  for move in written(moves, saved_game(tab).layout()) {
    match move {
      :pour(dish) => tab.click(css("#dish-{dish}"))
      :open(channel) => tab.click(css("#gate-{channel}"))
    }
  }
}

pub fn headline(tab: BrowserTab) -> Text { tab.texts(css(".prompt h2")).join("") }
pub fn prompt(tab: BrowserTab) -> List<Text> { tab.texts(css(".prompt p")) }
pub fn history(tab: BrowserTab) -> List<Text> { tab.texts(css(".history li")) }
pub fn scores(tab: BrowserTab) -> List<Text> { tab.texts(css(".score strong, .score small")) }
pub fn standing(tab: BrowserTab) -> List<Text> { tab.texts(css(".standing p")) }
pub fn names(tab: BrowserTab) -> List<Text> { tab.texts(css(".score span")) }
