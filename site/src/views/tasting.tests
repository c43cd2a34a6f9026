import test_tabs { css, open_tab }
import ../rules/season
import ./games

with test_tabs

test "tasting a cask gives the three parts of its score" {
  tab = open_tab("/")
  tab.press_in("Taste cask 4, the 15 L mulberry", "enter")
  expect tab.texts(css(".points")) == ["33.6 of 60", "10.9 of 20", "11.1 of 20"]
  expect tab.texts(css(".mark small"))[..2] == ["16.8 years on average", "2.7 stars on average"]
  expect tab.texts(css(".verdict > *")) == ["55.6", "Red seal"]
  expect tab.is_visible("Round and mellow, with vanilla, tannin and fig.")
  expect tab.is_visible("22 harvests in 13,950 ml")
  expect tab.is_visible("It has 10,200 ml above its tap, and loses 7% a year to the air.")
}

test "a bottle on the shelf lists and draws the mixture that its cask had that year" {
  tab = games.open_in(1904)
  expect tab.texts(css(".shelf button")) == ["1903", "1902", "1901"]
  tab.click("Red seal of 1901")
  expect tab.texts(css(".fates li")) == ["45 sold in 1901 at ₤20 each"]
  expect tab.is_visible("22 harvests in 4,500 ml")
  expect tab.texts(css(".points")) == ["33.6 of 60", "10.9 of 20", "11.1 of 20"]

  in_cask = season.inherited_stock().cellar.casks[3].contents.harvests
  for harvest, row in tab.texts(css(".shares li")) {
    percent = row.cut_text("% ").0.strip_prefix("{1876 + harvest} ")?.to_float()
      else panic("a row is misspelled")
    expect (percent - F64(in_cask[harvest]) / 139.5).abs() < 0.08
  }

  // The tallest bar of the chart is 100 high.
  bar = tab.attribute(css(".mixture .layer:first-child"), "height")?.to_float() else 0.0
  expect (bar - F64(in_cask[0]) * 100.0 / F64(in_cask.max() else 1)).abs() < 0.5

  // The oldest layer is drawn last, and a full bottle is 90 deep.
  depth = tab.attribute(css(".held-up .layer:last-of-type"), "height")?.to_float() else 0.0
  expect (depth - F64(in_cask[0]) * 90.0 / 13_950.0).abs() < 0.02
}

test "a younger cask's batch is shelved beside the oldest's, with its own harvests and grade" {
  plan = season.Plan { ..season.founders_plan, tap: season.Tap { at: 0, bottles: 100 } }
  tab = games.open_after([:work(plan, 1)])
  expect tab.texts(css(".shelf button")) == ["1901", "1901"]
  tab.click("Pickling of 1901")
  expect tab.texts(css(".fates li")) == ["100 sold in 1901 at ₤2 each"]
  expect tab.is_visible("25 harvests in 10,000 ml")
  expect tab.texts(css(".verdict > *")) == ["25.2", "Pickling"]
}

test "a new cask at the top has nothing to taste" {
  tab = games.open_after([:buy_cask(:chestnut, 100)])
  tab.click("Taste cask 1, the 100 L chestnut")
  expect tab.is_visible("It's new, and nothing has been poured into it yet.")
}

test "each harvest's milliliters can be read without a pointer, and add up to the whole" {
  tab = open_tab("/")
  tab.press_in("Taste cask 4, the 15 L mulberry", "enter")
  shown = tab.texts(css(".shares small"))
    .filter_map(it => it.replace(",", "").strip_suffix(" ml")?.to_int())
  expect shown.sum() == 13_950
  expect shown == season.inherited_stock().cellar.casks[3].contents.harvests.map(ml => Int(ml))
}
