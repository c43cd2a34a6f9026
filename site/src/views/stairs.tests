import test_tabs { css, open_tab, wait }
import ../rules/cask
import ./controls { draw, tap_the_oak, younger_draw }
import ./games

with test_tabs

test "the inherited casks stand from youngest to oldest, with a layer for each harvest" {
  tab = open_tab("/")
  expect tab.texts(css(".plaque .wood")) == ["Oak", "Chestnut", "Chestnut", "Mulberry"]
  expect tab.texts(css(".plaque .score")) == ["25.2", "39.3", "46.4", "55.6"]
  expect tab.texts(css(".plaque .detail"))[4..] == ["25 L", "14.0 years", "15 L", "16.8 years"]

  // Must takes three years to reach the fourth cask, which so lacks the three newest harvests.
  expect tab.count(css(".barrel.wood-oak .layer")) == 25
  expect tab.count(css(".barrel.wood-mulberry .layer")) == 22
}

test "each stream carries the draw, and what evaporated from the casks below it" {
  tab = open_tab("/")
  tab.type(draw, "20")
  expect tab.texts(css(".flow")) == ["2.0 L", "3.1 L", "4.6 L", "7.0 L", "8.8 L"]
  expect tab.texts(css(".batch")) == ["20 bottles"]
  tab.type(draw, "0")
  expect tab.texts(css(".flow")) == ["1.1 L", "2.6 L", "5.0 L", "6.8 L"]
  expect tab.count(css(".batch")) == 0
}

test "a year is shown from the foot of the stairs up, and Undo cuts it short" {
  tab = open_tab("/")
  tab.click("Work the year")
  expect tab.texts(css(".current .flow")) == ["4.5 L"]
  wait(500ms)
  expect tab.texts(css(".current .flow")) == ["5.6 L"]
  tab.click("Undo")
  expect tab.count(css(".playing")) == 0
  wait(1s)
  expect tab.count(css(".playing")) == 0
}

test "working again while a year is being shown loses neither year" {
  tab = open_tab("/")
  tab.click("Work the year")
  tab.click("Work the year")
  expect tab.count(css(".playing")) == 1
  wait(5s)
  expect tab.count(css(".playing")) == 0 and tab.count(css(".barrel.wood-oak .layer")) == 27
}

test "a cask is drawn as full as it is, by area" {
  tab = open_tab("/")
  tap_the_oak(tab)
  tab.type(younger_draw, "432")
  tab.click("Work the year")
  wait(500ms)

  // That leaves a quarter, which fills a circle of radius 82 to 33.1 below its center.
  surface = tab.attribute(css(".barrel.wood-oak .layer:first-child"), "style") else ""
  expect surface.contains("translateY(33.1px)")
}

test "a new cask isn't given a score of nothing while its first must goes in" {
  tab = games.open_after([:buy_cask(:chestnut, 100)])
  tab.click("Work the year")
  wait(2500ms)
  expect tab.count(css(".current .kettle")) == 1
  expect tab.texts(css(".plaque .score")) == ["25.2", "39.3", "46.4", "55.6"]
}

test "with a new cask of any size, the plaques read as they did until the year has been shown" {
  tab = games.open_after([:buy_cask(:chestnut, cask.sizes[each(0..cask.sizes.size)])])
  before = tab.texts(css(".plaque"))
  tab.click("Work the year")
  expect tab.count(css(".playing")) == 1
  while tab.count(css(".playing")) == 1 {
    expect tab.texts(css(".plaque")) == before
    wait(480ms)
  }
}
