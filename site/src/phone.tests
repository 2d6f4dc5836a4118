// What fits on a phone, and how large it is there.
import test_tabs { BrowserTab, css, wait }
import ./game { Game }
import ./helpers { open_game }

with test_tabs

const pond = Game { opening: :dealt(:pond, 1), rival: none }

// Whether the page is unscrolled, and every match lies wholly in a window of this size.
fn fits(tab: BrowserTab, target: Str, size: (Int, Int)) -> Bool {
  page = tab.bounding_box(css("main"))
  (page.x, page.y) == (0.0, 0.0)
    and tab.bounding_boxes(target).all(
      box => 0.0 <= box.x <= F64(size.0) - box.width and 0.0 <= box.y <= F64(size.1) - box.height
    )
}

test "sideways, a first tap shows the Pond, both scores and what the tap would do" {
  set_time_limit(120s)
  size = each((844, 390), (667, 375))
  tab = open_game(pond)
  tab.resize(size.0, size.1)
  tab.tap("Grind ink into A")
  expect fits(tab, css("canvas"), size)
  expect fits(tab, css(".score"), size) and tab.count(css(".score")) == 2
  for line in ["Grind ink into A. Leaves A dark, at 3/4 ink.", "Tap it again to play."] {
    expect fits(tab, css(".prompt p", text: line), size)
  }
}
