// Tabs share one game, so what's open or chosen in one can be overtaken by a move in another.
import test_tabs { css, open_tab }

with test_tabs

test "the cooper goes on offering an extra cask after another tab's year, with a new forecast" {
  tab = open_tab("/")
  tab.click("Buy a cask")
  open_tab("/").click("Work the year")
  expect not tab.is_disabled("Buy for ₤315")
  expect tab.texts(css("dialog .legend li"))
    == ["With it, the oldest cask scores 59.6 in 1942", "Without it, 54.7"]
}

test "another tab's year closes a replacement or a tasting, but not the rules" {
  (button, open_afterward) =
    each(("How to play", 1), ("Replace a cask", 0), ("Taste cask 1, the 60 L oak", 0))
  tab = open_tab("/")
  tab.click(button)
  expect tab.count(css("dialog")) == 1
  open_tab("/").click("Work the year")
  expect tab.count(css("dialog")) == open_afterward
}
