import json
import test_tabs { BrowserTab, css, open_blank_tab, wait }
import ./deal { Shape }
import ./game { Game, Leg, Opening, Rival }
import ./pool { Side }
import ./saves { whole_game }
import ./search { Skill }
import ./study { Study }
import ./tray { Channel, Move, Tray }

// Tests write a mix as a pair, such as "C–D", and a pour as a letter.
pub fn move_on(tray: Tray, word: Str) -> Move {
  (from, to) = (Int(word[0]) - Int('A'), Int(word[word.size - 1]) - Int('A'))
  if from == to { return :pour(from) }
  :open(tray.channels.find(Channel { from, to }) else panic("no such channel"))
}

pub fn moves_on(tray: Tray, moves: Str) -> List<Move> {
  moves.words().list().map(word => move_on(tray, word))
}

// The tray that these moves lead to. The rules have to allow each.
pub fn played(start: Tray, moves: Str) -> Tray {
  var tray = start
  for move in moves_on(start, moves) { expect tray.play(move) }

  tray
}

// One game with no rival. No tray has a dish Z, so that stands for a move in a damaged save.
pub fn between_friends(opening: Opening, moves: Str = "") -> Game {
  start = Game { opening, rival: none }
  Game { ..start, moves: moves_on(start.tray(), moves) }
}

// The same game, with a rival who's playing one side.
pub fn against(game: Game, skill: Skill, playing: Side = :clear) -> Game {
  Game { ..game, rival: Rival { side: playing, skill } }
}

// Most page tests play on this tray. Each dish has its ink, and then its water.
//
//                 A 0,4
//     B 4,0   C 0,2   D 3,1   E 0,3
//         F 1,2   G 1,2   H 2,1
//     I 1,2   J 3,0   K 2,0   L 1,3
//                 M 2,1
pub fn star(moves: Str = "") -> Game { between_friends(:dealt(:star, 1), moves) }

pub fn pond(moves: Str = "") -> Game { between_friends(:dealt(:pond, 1), moves) }

pub fn blossom(seed: u32, moves: Str = "") -> Game {
  between_friends(:dealt(:blossom, seed), moves)
}

// A study as the page begins it, against the Master.
pub fn in_study(study: Study, moves: Str = "") -> Game {
  against(between_friends(:study(study), moves), :master, playing: study.side.other())
}

// Each size of tray, and each study.
pub const openings =
  Shape.all.map(it => Opening.dealt(it, 1)) + Study.all.map(it => Opening.study(it))

// Two whole games on the Blossom's seed 0. In X, Black has 2 dishes and Clear 3, and C and D are
// sealed for neither. In Y, Black has 2 and Clear 5.
pub const game_x = "C–D C C C C F A G G B B E E E"
pub const game_y = "A D B D B E G E G C C E F"

// A match between friends on that deal, or on another Blossom, in its first game or its second.
pub fn first_leg(moves: Str, seed: u32 = 0) -> Game {
  Game { ..blossom(seed, moves), leg: Leg.first }
}

pub fn second_leg(first_moves: Str, moves: Str, seed: u32 = 0) -> Game {
  Game { ..blossom(seed, moves), leg: Leg.second(blossom(seed, first_moves).moves) }
}

// On the Blossom's seed 42, Black can now lose by 3 to 4, or put that off and lose every dish.
pub const close_ending = "E–G D–F D E B–E B B B B A–D A–C A B A A A"

// Black is to move, and leads 2 to 1. B, C and E are sealed.
pub fn midgame() -> Game { blossom(42, "E B C B D E") }

// Each opponent opens this tray in its own way, however its ties are broken. The Master, and so the
// hint, grinds ink into B.
pub fn telling_tray() -> Game { blossom(3) }

// Black is 3 to 6 behind, with J, K, L and M unsealed. Only Open K–L wins.
pub fn star_ending() -> Game { star("A B C I C C D E E F F G G H H I") }

// Black is 6 to 9 behind, with A, D, H and I unsealed. Only Open H–I wins.
pub fn pond_ending() -> Game {
  pond("B C C C E E F F F G G J K K L L M M O N N O P Q Q R R S")
}

// Black has beaten the Student by 8 to 7, and four dishes count for neither.
pub fn finished_pond() -> Game { json.decode<Game>(whole_game) }

// Every frame of a wait has to be painted, which would be slow at the usual 60 a second. At this
// rate, `wait(200ms)` lets one frame through.
const frames_a_second = 5

// Opens the page on whatever is saved, as a first visit or a second tab does.
pub fn open_page() -> BrowserTab { visit(open_blank_tab()) }

pub fn open_game(game: Game, has_touch_screen: Bool = false) -> BrowserTab {
  open_save(json.encode(game), has_touch_screen: has_touch_screen)
}

pub fn open_save(save: Str, has_touch_screen: Bool = false) -> BrowserTab {
  tab = open_blank_tab()
  tab.store(:local, "game", save)
  if has_touch_screen { tab.add_touch_screen() }
  visit(tab)
}

fn visit(tab: BrowserTab) -> BrowserTab {
  tab.set_frame_rate(frames_a_second)
  tab.visit("/")
  tab
}

// Saves a game as another tab would. A tab that's frozen doesn't hear of that.
pub fn receive(tab: BrowserTab, game: Game, is_heard: Bool = true) {
  tab.store(:local, "game", json.encode(game), is_heard: is_heard)
}

pub fn saved_text(tab: BrowserTab) -> Text {
  tab.stored(:local, "game") else panic("nothing was saved")
}

pub fn saved_game(tab: BrowserTab) -> Game { json.decode<Game>(saved_text(tab)) }

// Whether the save is exactly this game's.
pub fn has_saved(tab: BrowserTab, game: Game) -> Bool { saved_text(tab) == json.encode(game) }

// A move's button on the tray that's saved, whichever side is to move.
pub fn button_for(tab: BrowserTab, word: Str) -> Text {
  match move_on(saved_game(tab).tray(), word) {
    :pour(dish) => css("#dish-{dish}")
    :open(channel) => css("#gate-{channel}")
  }
}

// Clicks each of these moves in turn.
pub fn play(tab: BrowserTab, moves: Str) {
  for word in moves.words() { tab.click(button_for(tab, word)) }
}

pub fn get_hint(tab: BrowserTab) {
  tab.press("h")
  wait(200ms)
}

pub fn headline(tab: BrowserTab) -> Text { tab.texts(css(".prompt h2")).join("") }
pub fn prompt(tab: BrowserTab) -> List<Text> { tab.texts(css(".prompt p")) }
pub fn history(tab: BrowserTab) -> List<Text> { tab.texts(css(".history li")) }
pub fn scores(tab: BrowserTab) -> List<Text> { tab.texts(css(".score strong, .score small")) }
pub fn standing(tab: BrowserTab) -> List<Text> { tab.texts(css(".standing p")) }
pub fn names(tab: BrowserTab) -> List<Text> { tab.texts(css(".score span")) }

// Whether the page is unscrolled, and every match lies wholly in a window of this size.
pub fn fits(tab: BrowserTab, target: Str, size: (Int, Int)) -> Bool {
  page = tab.bounding_box(css("main"))
  (page.x, page.y) == (0.0, 0.0)
    and tab.bounding_boxes(target).all(
      box => 0.0 <= box.x <= F64(size.0) - box.width and 0.0 <= box.y <= F64(size.1) - box.height
    )
}
