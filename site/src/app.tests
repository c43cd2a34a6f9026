import test_tabs { BoundingBox, css, open_tab }
import ./rules/players
import ./views/controls { draw, from_lot, lay_down, must, tap_the_oak }
import ./views/games

with test_tabs

test "the founder's note stays until the first year is worked, and the rules are always at hand" {
  tab = open_tab("/")
  expect tab.count(css("blockquote")) == 1
  tab.click("Work the year")
  expect tab.count(css("blockquote")) == 0
  tab.click("How to play")
  expect tab.is_visible("The grade") and tab.has_text(css(".rules"), "replace any cask")
  tab.click("Close")
  expect not tab.is_visible("The grade")
}

test "the first years go as README.md shows them" {
  tab = open_tab("/")
  expect tab.texts(css(".year, .purse, .total dd")) == ["1901", "₤600", "₤952"]
  expect tab.value(draw) == "45" and tab.has_text(css(".outlook"), "scores 54.6 in 1941")
  tab.type(draw, "100")
  expect tab.has_text(css(".outlook"), "scores 39.2 in 1941")
  tab.type(draw, "45")

  tab.type(lay_down, "20")
  tab.click("Work the year")
  expect tab.texts(css(".year, .purse")) == ["1902", "₤552"] and tab.count(css(".racked")) == 20
  tab.click("Work the year")
  expect tab.texts(css(".year, .hope.open strong")) == ["1903", "The Two Mules inn"]

  tab.type(lay_down, "0")
  for button in ["Add 25 from the rack", "Work the year"] { tab.click(button) }
  expect tab.texts(css(".purse, .laurels")) == ["₤1,800", "1 of 25"]
}

const unfinished_game: Str = embed "rules/saves/unfinished.json"

// These figures are from rules/saves/unfinished.txt. Here it's the page's JavaScript that replays.
test "a fixed save opens as the house that it always has, and can be played on" {
  tab = games.open_save(unfinished_game)
  expect tab.texts(css(".masthead dd")) == ["1997", "Chiara", "₤52,793", "17 of 25"]
  tab.click("Work the year")
  expect tab.texts(css(".year")) == ["1998"]
}

test "the page fits a phone, where the must's slider still follows the draw" {
  set_time_limit(120s)
  tab = games.open_careful_game(1943)
  tab.resize(360, 740)
  for record in ["The ledger", "The family", "The shelf"] {
    tab.click(record)
    expect not tab.overflows_horizontally(css("html"))
  }

  tab.type(draw, "85")
  expect tab.value(must) == "26"
}

test "a phone names each cask's wood, and has the plan directly below the cellar" {
  set_time_limit(120s)
  tab = games.open_careful_game(1975)
  tab.resize(360, 740)
  expect tab.texts(css(".plaque .wood"))
    == ["Oak", "Acacia", "Juniper", "Oak", "Chestnut", "Chestnut", "Cherry", "Mulberry"]
  expect tab.is_visible("Mulberry")

  (cellar, plan) = (tab.bounding_box(css(".stairs")), tab.bounding_box(css(".paper")))
  expect plan.y - (cellar.y + cellar.height) == 10.0
}

test "a century's worth of lots fits a phone, where the oldest can still be sold" {
  set_time_limit(120s)
  tab = games.open_after(players.hoarding_moves(2000, 3, 0))
  tab.resize(360, 740)
  expect (tab.count(css(".lot")), tab.count(css(".racked"))) == (99, 297)
  expect not tab.overflows_horizontally(css("html"))
  tab.type(from_lot(1901), "3")
  expect tab.texts(css(".reckoning dt")).has("3 Red seal of 1901 at ₤27")
  tab.click("Sell every lot")
  expect tab.texts(css(".from-rack b")) == List.filled(99, "3 of 3")
}

test "random play never breaks the page, early on or around a handover" {
  set_time_limit(120s)
  games.open_in(each(1901, 1907, 1920)).run_random_steps(80)
}

test "random play never breaks a page that has lots to sell and an order to fill" {
  set_time_limit(120s)
  games.open_after(games.years_laying_down([25, 25])).run_random_steps(60)
}

test "no screen keeps a tooltip where the keyboard can't reach it" {
  out_of_reach = css("[data-tip]:not(button):not([tabindex='0'])")
  tab = games.open_in(each(1902, 1921))
  expect tab.count(css("[data-tip]")) > 0
  for record in ["The ledger", "The family", "The shelf"] {
    tab.click(record)
    expect tab.count(out_of_reach) == 0
  }

  for sheet in [
    "How to play",
    "Buy a cask",
    "Replace a cask",
    "Taste cask 1, the 60 L oak",
    "Red seal of 1901",
  ] {
    if tab.is_disabled(sheet) { continue }
    tab.press_in(sheet, "enter")
    expect (tab.count(css("dialog")), tab.count(out_of_reach)) == (1, 0)
    tab.press("escape")
  }
}

fn is_in_window(box: BoundingBox, height: Int) -> Bool {
  box.y >= 0.0 and box.y + box.height <= F64(height)
}

test "in a short window, scrolling brings a tall plan's buttons into view" {
  tab = open_tab("/")
  tab.resize(1366, 650)
  tap_the_oak(tab)
  tab.scroll_by(css(".masthead"), 0.0, 150.0)
  expect tab.bounding_boxes(css(".proceed button")).map(box => is_in_window(box, 650))
    == [true, true]
}

type Paper = plain | tapped | lots | farewell

test "in any window, a paper that fits stays in view, and a taller one scrolls to its buttons" {
  set_time_limit(120s)
  kind = each(Paper.all)
  tab = match kind {
    :plain | :tapped => open_tab("/")
    :lots => games.open_after(games.years_laying_down(List.filled(10, 3)))
    :farewell => games.open_in(1921)
  }

  if kind is :tapped | :lots { tap_the_oak(tab) }

  for (width, height) in [(1366, 650), (1000, 320), (1920, 1200), (1280, 720), (1100, 500)] {
    tab.resize(width, height)
    tab.hover(css(".masthead h1"))
    paper = tab.bounding_box(css(".paper"))
    expect paper.y == tab.bounding_box(css(".desk")).y
    if paper.height <= F64(height) {
      tab.scroll_by(css(".masthead h1"), 0.0, 200.0)

      // Toward the page's end it's pushed up, so that the market can be seen.
      (side, desk) = (tab.bounding_box(css(".papers")), tab.bounding_box(css(".desk")))
      is_at_end = side.y + side.height == desk.y + desk.height
      expect is_at_end or is_in_window(tab.bounding_box(css(".paper")), height)
    } else {
      tab.scroll_by(css(".masthead h1"), 0.0, (paper.y + paper.height - F64(height)).ceil())
      buttons = tab.bounding_boxes(css(".proceed button, .paper > button"))
      expect buttons.all(box => is_in_window(box, height))
    }
  }
}

test "a plan that outgrows the window partway down the page still shows its buttons" {
  tab = open_tab("/")
  tab.resize(1366, 650)
  tab.scroll_by(css(".masthead"), 0.0, 300.0)
  expect tab.bounding_box(css(".paper")).y == 10.0
  tap_the_oak(tab)
  tab.scroll_by(css(".reckoning"), 0.0, 51.0)
  expect tab.bounding_boxes(css(".proceed button")).all(box => is_in_window(box, 650))
}
