import test_tabs { css, open_tab }
import ./games

test "the war takes a fifth off every price, and the plan is paid the price shown" with test_tabs {
  tab = games.open_in(1915)
  expect tab.is_visible("Prices are 80% of usual.")
  expect tab.texts(css(".market b")) == ["₤136", "₤57", "₤32", "₤16", "₤4", "₤1"]
  expect tab.texts(css(".reckoning dt"))[0] == "45 Red seal at ₤16"
}

test "the market names the next change of prices, until there is none" with test_tabs {
  set_time_limit(120s)
  expect open_tab("/").is_visible("Prices go to 80% in 1915.")
  expect games.open_in(1914).is_visible("Prices go to 80% in 1915.")
  expect games.open_in(1915).is_visible("Prices go to 115% in 1919.")
  expect games.open_careful_game(1984).is_visible("Prices won't change again.")
}

test "the market is just as tall as the plan's scrolling takes it to be" with test_tabs {
  tab = games.open_in(each(1901, 1915))
  tab.resize(1366, 650)

  // This is style.css's --market-height.
  expect tab.bounding_box(css(".market")).height == 16.0 * 16.0
}
