import test_tabs { css }
import ./rules/season { Tap }
import ./views/controls { draw, from_lot, lay_down, must, tap_the_oak }
import ./views/games

with test_tabs

test "taking back a cask keeps the planned draw, but takes out a tap whose cask may have moved" {
  tab = games.open_in(1901)
  tab.type(draw, "12")
  for button in ["Buy a cask", "Buy for ₤315"] { tab.click(button) }
  tab.type("Tap a younger cask", "Also tap the 25 L chestnut (Kitchen)")
  tab.click("Undo")
  expect tab.value(draw) == "12"
  expect tab.value("Tap a younger cask") == ""
}

test "whatever is done and then undone, the plan is as it was" {
  tab = games.open_in(1907)
  tab.type(draw, "12")
  tab.type("Tap a younger cask", "Also tap the 25 L chestnut (Kitchen)")
  tab.click(css("input[value=old_vines]"))
  tab.type(must, "3")

  steps: List<List<Text>> = [["Work the year"], ["Pay ₤800"], ["Buy a cask", "Buy for ₤315"]]
  done: List<Size> = each([0], [1], [2], [0, 1], [1, 0], [0, 2], [2, 0])
  for step in done {
    for button in steps[step] { tab.click(button) }
  }

  for _ in done { tab.click("Undo") }
  tab.click("Work the year")

  // Buying a cask takes out that year's tap, since it moves the others.
  tap: Tap? = if done[0] == 2 { none } else { Tap { at: 2, bottles: 20 } }
  expect games.saved_by(tab).moves[6..]
    == [Move.work(Plan { bottles: 12, grapes: :old_vines, most_must: 3, tap }, 1)]
}

test "a game is saved as just its seed and its moves, in the text that it always has been" {
  tab = games.open_in(1901)
  tab.type(lay_down, "20")
  tab.click("Work the year")
  tap_the_oak(tab)
  tab.type(must, "3")
  tab.type(from_lot(1901), "5")
  for button in ["Work the year", "Add 60 places for ₤600"] { tab.click(button) }
  expect tab.texts(css(".year, .purse, .stored"))
    == ["1903", "₤235", "35 of its 120 places are taken."]
  expect tab.stored(:local, "vinegar-stairs")
    == `{"seed":4,"moves":[{"work":[{"bottles":45,"grapes":"hillside","most_must":100,"lay_down":20,"from_rack":[]},1]},{"work":[{"bottles":45,"grapes":"hillside","most_must":3,"tap":{"at":0,"bottles":20},"lay_down":20,"from_rack":[[1901,5]]},1]},"add_room"]}`
}
