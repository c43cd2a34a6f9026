import test_tabs { BrowserTab, css, open_tab }
import ../rules/house { Move }
import ../rules/season { Plan }
import ./controls { draw, lay_down }
import ./games

with test_tabs

test "the long view says where each draw leads" {
  tab = open_tab("/")
  expect tab.has_text(css(".outlook p"), "keeps its grade, and scores 54.6 in 1941.")
  expect tab.texts(css(".legend li")) == ["Keeping to this plan", "Elvira's aim"]
  tab.type(draw, "100")
  expect tab.has_text(css(".outlook p"), "sinks to Kitchen in 1904, and scores 39.2 in 1941.")
  expect tab.texts(css(".legend li"))
    == ["Keeping to this plan", "Just this once", "Keeping to last year's", "Elvira's aim"]
  tab.type(draw, "0")
  expect tab.has_text(css(".outlook p"), "rises to Silver seal in 1909, and scores 80.7 in 1941.")
}

test "each line ends at its own score" {
  tab = open_tab("/")
  tab.type(draw, "100")

  // The plot is 150 high, for scores from 70 down to 30. So 39.2 is at 115.5, and 54.6 at 57.8.
  expect (tab.attribute(css(".line.planned"), "points") else "").ends_with(" 930.0,115.5")
  expect (tab.attribute(css(".line.usual"), "points") else "").ends_with(" 930.0,57.8")
  once = tab.attribute(css(".line.once"), "points") else ""
  expect once.starts_with((tab.attribute(css(".line.planned"), "points") else "")[..19])
  expect once.ends_with(" 930.0,57.8")
  expect tab.attribute(css(".aim"), "transform") == "translate(478 38)"
}

test "the forecast comes true, as far as the weather allows" {
  tab = open_tab("/")
  tab.type(draw, "100")
  tab.click("Work on to 1903")
  expect tab.has_text(css(".reckoning"), "Red seal")
  tab.click("Work the year")
  expect tab.texts(css(".year")) == ["1904"] and tab.has_text(css(".reckoning"), "Kitchen")
}

test "the past runs from the inherited score to where the forecast begins" {
  tab = games.open_in(1911)
  past = (tab.attribute(css(".line.past"), "points") else "").words().list().map(it => "{it}")
  expect past.size == 11 and past[0] == "26.0,108.0"
  expect (tab.attribute(css(".line.planned"), "points") else "").starts_with(past[10])
}

fn prospects(tab: BrowserTab) -> Text {
  tab.texts(css(".prospects"))[0].replace("Keeping to this plan, ", "")
}

test "the long view gives the purse when the keeper's time ends, or the year of ruin" {
  tab = open_tab("/")
  expect prospects(tab) == "Elvira leaves ₤7,190 in the purse in 1921."
  tab.type(lay_down, "20")
  expect prospects(tab) == "Elvira leaves ₤5,990 in the purse in 1921."

  // The rack changes no cask, so no other line is drawn.
  expect tab.texts(css(".legend li")) == ["Keeping to this plan", "Elvira's aim"]

  tab.type(lay_down, "0")
  tab.type(draw, "10")
  expect prospects(tab) == "the bank sells the house after the work of 1908."
}

test "in a keeper's last year, the long view is the reckoning, even if that's a debt" {
  idle = Move.work(Plan { bottles: 0, grapes: :old_vines }, 1)
  tab = games.open_after(games.years_laying_down(List.filled(11, 0)) + List.filled(8, idle))
  tab.type(draw, "0")
  debt = tab.texts(css(".total dd"))[0].strip_prefix("−") else panic("it isn't in debt")
  expect prospects(tab) == "Elvira leaves a debt of {debt} in 1921."
}
