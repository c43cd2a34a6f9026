import test_tabs { css }
import ./games

test "the war takes a fifth off every price, and the plan is paid the price shown" with test_tabs {
  tab = games.open_in(1915)
  expect tab.is_visible("Prices are 80% of usual.")
  expect tab.texts(css(".market b")) == ["₤136", "₤57", "₤32", "₤16", "₤4", "₤1"]
  expect tab.texts(css(".reckoning dt"))[0] == "45 Red seal at ₤16"
}
