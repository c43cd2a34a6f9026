import test_tabs { css }
import ../rules/season { Plan, Tap }
import ./games

with test_tabs

test "the shelf says when each of a batch's bottles sold, and at that year's price" {
  moves = games.years_laying_down([20])
    + [games.year_selling(1901, 5)]
    + games.years_laying_down(List.filled(12, 0))
  tab = games.open_after(moves + [games.year_selling(1901, 8)])
  tab.click("Red seal of 1901")
  expect tab.texts(css(".fates li")) == [
    "25 sold in 1901 at ₤20 each",
    "5 sold in 1902 at ₤20 each",
    "8 sold in 1915 at ₤16 each",
    "7 still in the rack",
  ]
  tab.click("Close")
  tab.click("Red seal of 1902")
  expect tab.texts(css(".fates li")) == ["45 sold in 1902 at ₤20 each"]
}

test "a batch that was all laid down is shelved, and its year's other batch isn't in the rack" {
  plan = Plan { ..season.founders_plan, lay_down: 45, tap: Tap { at: 0, bottles: 10 } }
  tab = games.open_after([:work(plan, 1)])
  tab.click("Red seal of 1901")
  expect tab.texts(css(".fates li")) == ["45 still in the rack"]
  tab.click("Close")
  tab.click("Pickling of 1901")
  expect tab.texts(css(".fates li")) == ["10 sold in 1901 at ₤2 each"]
}
