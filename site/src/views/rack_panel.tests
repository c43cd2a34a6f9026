import test_tabs { css, open_tab }
import ./controls { lay_down }
import ./games

with test_tabs

const add_room = "Add 60 places for ₤600"

test "the rack begins empty, and then draws each bottle and lists each lot" {
  tab = open_tab("/")
  expect (tab.count(css(".place")), tab.count(css(".racked")), tab.count(css(".lot"))) == (60, 0, 0)
  tab.type(lay_down, "20")
  for _ in 0..2 { tab.click("Work the year") }
  expect tab.texts(css(".stored")) == ["40 of its 60 places are taken."]
  expect (tab.count(css(".racked.seal-red")), tab.count(css(".racked.odd"))) == (40, 20)
  expect tab.texts(css(".lot"))
    == ["Lot of 1901 20 bottles at 55.6", "Lot of 1902 20 bottles at 55.8"]
}

test "room is paid for, refused on credit, and taken back without losing the plan" {
  tab = open_tab("/")
  tab.type(lay_down, "12")
  tab.click(add_room)
  expect tab.texts(css(".purse")) == ["₤0"] and tab.count(css(".place")) == 120
  expect tab.is_disabled(add_room) and tab.value(lay_down) == "12"
  tab.click("Undo")
  expect tab.texts(css(".purse")) == ["₤600"] and tab.count(css(".place")) == 60
  expect tab.value(lay_down) == "12"
}

test "the rack stops at 300 places" {
  tab = games.open_in(1911)
  for _ in 0..4 { tab.click(add_room) }
  expect tab.count(css(".place")) == 300 and tab.is_disabled("The wall has no more room")
}

test "a lot's last bottle tastes as it did on bottling day, even after a reload" {
  notes = css(".verdict, .mark, .shares li")
  first = games.open_after(games.years_laying_down([20]))
  first.click(css(".lot"))
  as_bottled = first.texts(notes)
  expect as_bottled.size == 1 + 3 + 22
  first.close()

  elvira = games.years_laying_down([20]) + games.years_laying_down(List.filled(19, 0))
  tab = games.open_after(elvira + [:take_keys, games.year_selling(1901, 19)])
  tab.reload()
  expect tab.texts(css(".purse")) == ["₤7,494"]
  expect tab.texts(css(".lot")) == ["Lot of 1901 1 bottle at 55.6"]
  tab.click(css(".racked"))
  expect tab.texts(notes) == as_bottled
}
