import test_tabs { css, open_tab }

with test_tabs

test "the inherited casks stand from youngest to oldest, with a layer for each harvest" {
  tab = open_tab("/")
  expect tab.texts(css(".plaque .wood")) == ["Oak", "Chestnut", "Chestnut", "Mulberry"]
  expect tab.texts(css(".plaque .score")) == ["25.2", "39.3", "46.4", "55.6"]

  // Must takes three years to reach the fourth cask, which so lacks the three newest harvests.
  expect tab.count(css(".barrel.wood-oak .layer")) == 25
  expect tab.count(css(".barrel.wood-mulberry .layer")) == 22
}
