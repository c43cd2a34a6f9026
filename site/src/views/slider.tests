// The plan's sliders under a finger.
import json
import test_tabs { BrowserTab, css, open_blank_tab }
import ../rules/house { Move }
import ../rules/saved { Saved }
import ../rules/season { Plan, Tap }
import ./controls { draw, from_lot, lay_down, must, tap_the_oak, younger_draw }
import ./games

with test_tabs

fn open_phone(moves: List<Move>) -> BrowserTab {
  tab = open_blank_tab()
  tab.add_touch_screen()
  tab.resize(390, 800)
  tab.store(:local, "vinegar-stairs", json.encode(Saved { moves }))
  tab.visit("/")
  tab
}

// Puts a finger `share` of the way along a slider and slides it. Returns how far the slider
// scrolled.
fn swipe(tab: BrowserTab, slider: Str, share: F64, right: F64, down: F64) -> F64 {
  box = tab.bounding_box(slider)
  (x, y) = (box.width * share, box.height / 2.0)
  tab.finger_down(slider, x, y)
  before = tab.bounding_box(slider).y
  tab.finger_move(slider, x + right, y + down)
  tab.finger_up()
  (tab.bounding_box(slider).y - before).abs()
}

test "a swipe from the draw's slider only scrolls, and a drag along it raises the draw" {
  tab = open_phone([])
  expect swipe(tab, draw, 0.75, 0.0, -200.0) > 100.0
  expect tab.texts(css(".slider b"))[0] == "45" and tab.value(draw) == "45"
  expect tab.texts(css(".total dd")) == ["₤952"]

  expect swipe(tab, draw, 0.44, 100.0, 0.0) == 0.0
  expect tab.texts(css(".slider b"))[0] == "77" and tab.value(draw) == "77"
}

test "scrolling the list of lots plans no sale" {
  tab = open_phone(games.years_laying_down(List.filled(10, 3)))
  expect swipe(tab, from_lot(1903), 0.75, 0.0, -200.0) > 100.0
  expect tab.texts(css(".from-rack b")) == List.filled(10, "0 of 3")
}

const sliders: List<Text> = [draw, younger_draw, must, from_lot(1901), lay_down]

// A plan that has every kind of slider.
fn open_whole_plan() -> BrowserTab {
  tab = open_phone(games.years_laying_down([20]))
  tap_the_oak(tab)
  expect tab.count(css("input[type=range]")) == sliders.size
  tab
}

// How far a swipe scrolls can vary, and the next one mustn't run off the screen.
fn center(tab: BrowserTab, slider: Str) {
  tab.hover(slider)
  tab.scroll_by(slider, 0.0, tab.bounding_box(slider).y - 400.0)
}

fn knobs(tab: BrowserTab) -> List<Text> { sliders.map(slider => tab.value(slider)) }

test "no swipe that scrolls changes the plan or a knob, wherever it starts and however it slants" {
  set_time_limit(120s)
  tab = open_whole_plan()
  before = (knobs(tab), tab.texts(css(".paper")))
  for slider in sliders {
    for (share, right, down) in [
      (0.1, 0.0, -90.0),
      (0.45, -40.0, 90.0),
      (0.9, -70.0, -90.0),
      (0.6, 88.0, 90.0),
    ] {
      center(tab, slider)
      expect swipe(tab, slider, share, right, down) > 0.0
      expect (knobs(tab), tab.texts(css(".paper"))) == before
    }
  }

  tab.click("Work the year")
  plan = Plan { ..season.founders_plan, lay_down: 20, tap: Tap { at: 0, bottles: 20 } }
  expect games.saved_by(tab).moves.last() == Move.work(plan, 1)
}

// Which of the two it does is up to the browser.
test "a swipe at exactly 45 degrees either scrolls or moves the slider, and never both" {
  tab = open_phone([])
  has_scrolled = swipe(tab, draw, 0.6, 90.0, each(-90.0, 90.0)) > 0.0
  reading = if has_scrolled { "45" } else { "91" }
  expect tab.texts(css(".slider b"))[0] == reading and tab.value(draw) == reading
}

type Way = drag | nudge | tap | mouse | keys

test "every slider can still be moved in every other way, even just after a swipe" {
  set_time_limit(120s)
  tab = open_whole_plan()
  way = each(Way.all)
  for at, slider in sliders {
    tab.type(slider, "2")
    before = tab.texts(css(".slider b"))[at]
    center(tab, slider)
    _ = swipe(tab, slider, 0.3, 0.0, -60.0)
    (width, y) = (tab.bounding_box(slider).width, tab.bounding_box(slider).height / 2.0)
    match way {
      :drag => {
        // The plan follows the finger while it's still down.
        tab.finger_down(slider, 10.0, y)
        tab.finger_move(slider, width - 1.0, y + 20.0)
        expect tab.texts(css(".slider b"))[at] != before
        tab.finger_up()
      }
      :nudge => _ = swipe(tab, slider, 0.99, 3.0, 0.0)
      :tap => {
        tab.finger_down(slider, width - 1.0, y)
        tab.finger_up()
      }
      :mouse => {
        tab.point_at(slider, 10.0, y)
        tab.pointer_down()
        tab.point_at(slider, width - 1.0, y)
        tab.pointer_up()
      }
      :keys => tab.press_in(slider, "end")
    }

    expect tab.value(slider) == tab.attribute(slider, "max")
    expect tab.texts(css(".slider b"))[at] != before
  }
}

test "a canceled press that wasn't a finger's doesn't stop the keys" {
  tab = games.open_in(1901)
  tab.fire_event(draw, "pointercancel")
  tab.press_in(draw, "right")
  expect tab.texts(css(".slider b"))[0] == "46"
}
