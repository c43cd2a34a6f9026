import test_tabs { css, open_tab }
import ./games

with test_tabs

const draw = "Bottles from the oldest cask"

test "the long view says where each draw leads" {
  tab = open_tab("/")
  expect tab.has_text(css(".outlook p"), "keeps its grade, and scores 54.6 in 1941.")
  expect tab.texts(css(".legend li")) == ["Keeping to this plan", "Elvira's aim"]
  tab.type(draw, "100")
  expect tab.has_text(css(".outlook p"), "sinks to Kitchen in 1904, and scores 39.2 in 1941.")
  expect tab.texts(css(".legend li"))
    == ["Keeping to this plan", "Just this once", "Keeping to last year's", "Elvira's aim"]
  tab.type(draw, "0")
  expect tab.has_text(css(".outlook p"), "rises to Silver seal in 1909, and scores 80.7 in 1941.")
}

test "each line ends at its own score" {
  tab = open_tab("/")
  tab.type(draw, "100")

  // The plot is 150 high, for scores from 70 down to 30. So 39.2 is at 115.5, and 54.6 at 57.8.
  expect (tab.attribute(css(".line.planned"), "points") else "").ends_with(" 930.0,115.5")
  expect (tab.attribute(css(".line.usual"), "points") else "").ends_with(" 930.0,57.8")
  once = tab.attribute(css(".line.once"), "points") else ""
  expect once.starts_with((tab.attribute(css(".line.planned"), "points") else "")[..19])
  expect once.ends_with(" 930.0,57.8")
  expect tab.attribute(css(".aim"), "transform") == "translate(478 38)"
}

test "the forecast comes true, as far as the weather allows" {
  tab = open_tab("/")
  tab.type(draw, "100")
  tab.click("Work on to 1903")
  expect tab.has_text(css(".reckoning"), "Red seal")
  tab.click("Work the year")
  expect tab.texts(css(".year")) == ["1904"] and tab.has_text(css(".reckoning"), "Kitchen")
}

test "the past runs from the inherited score to where the forecast begins" {
  tab = games.open_in(1911)
  past = (tab.attribute(css(".line.past"), "points") else "").words().list().map(it => "{it}")
  expect past.size == 11 and past[0] == "26.0,108.0"
  expect (tab.attribute(css(".line.planned"), "points") else "").starts_with(past[10])
}
