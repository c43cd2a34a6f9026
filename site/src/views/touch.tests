// The plan's sliders under a finger.
import json
import test_tabs { BrowserTab, css, open_blank_tab }
import ../rules/house { Move }
import ../rules/saved { Saved }
import ./games

with test_tabs

const draw = "Bottles from the oldest cask"

fn open_phone(moves: List<Move>) -> BrowserTab {
  tab = open_blank_tab()
  tab.add_touch_screen()
  tab.resize(390, 800)
  tab.store(:local, "vinegar-stairs", json.encode(Saved { moves }))
  tab.visit("/")
  tab
}

// Puts a finger `share` of the way along a slider and slides it. Returns how far the slider
// scrolled.
fn swipe(tab: BrowserTab, slider: Str, share: F64, right: F64, down: F64) -> F64 {
  box = tab.bounding_box(slider)
  (x, y) = (box.width * share, box.height / 2.0)
  tab.finger_down(slider, x, y)
  before = tab.bounding_box(slider).y
  tab.finger_move(slider, x + right, y + down)
  tab.finger_up()
  (tab.bounding_box(slider).y - before).abs()
}

test "a swipe from the draw's slider only scrolls, and a drag along it raises the draw" {
  tab = open_phone([])
  expect swipe(tab, draw, 0.75, 0.0, -200.0) > 100.0
  expect tab.texts(css(".slider b"))[0] == "45" and tab.value(draw) == "45"
  expect tab.texts(css(".total dd")) == ["₤952"]

  expect swipe(tab, draw, 0.44, 100.0, 0.0) == 0.0
  expect tab.texts(css(".slider b"))[0] == "78" and tab.value(draw) == "78"
}

test "scrolling the list of lots plans no sale" {
  tab = open_phone(games.laying(List.filled(10, 3)))
  expect swipe(tab, "Bottles to sell from the lot of 1903", 0.75, 0.0, -200.0) > 100.0
  expect tab.texts(css(".from-rack b")) == List.filled(10, "0 of 3")
}
