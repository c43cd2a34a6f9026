import random
import test_tabs { BrowserTab, css, open_tab }
import ./controls { draw, from_lot, lay_down, must, tap_the_oak, younger_draw }
import ./games
import ../rules/house { Move }

with test_tabs

test "the reckoning follows the plan, and working the year makes it so" {
  tab = open_tab("/")
  expect tab.texts(css(".reckoning dd")) == ["+₤900", "−₤248", "−₤300", "₤952"]

  // Three liters bottled and 6.75 evaporated are replaced at 42 lire a liter.
  tab.type(draw, "30")
  tab.click(css("input[value=old_vines]"))
  expect tab.texts(css(".slider b")) == ["30", "9.8 L", "0"]
  expect tab.texts(css(".reckoning dd")) == ["+₤600", "−₤410", "−₤300", "₤490"]
  tab.click("Work the year")
  expect tab.texts(css(".masthead dd")) == ["1902", "Elvira", "₤490", "0 of 25"]
  expect tab.texts(css(".grapes small")) == ["₤9 a liter", "₤19 a liter", "₤37 a liter"]
  expect tab.texts(css(".grapes .stars")) == ["★★★☆☆", "★★★★☆", "★★★★★"]

  tab.reload()
  expect tab.texts(css(".purse")) == ["₤490"] and tab.value(draw) == "30"
}

test "a younger cask's bottles get their own grade, and neither a tap nor short must is repeated" {
  tab = open_tab("/")
  tap_the_oak(tab)
  tab.type(younger_draw, "100")
  tab.type(must, "2")
  expect tab.texts(css(".reckoning dt"))[..2] == ["45 Red seal at ₤20", "100 Pickling at ₤2"]
  expect tab.texts(css(".reckoning dd")) == ["+₤900", "+₤200", "−₤44", "−₤300", "₤1,356"]
  tab.click("Work the year")
  expect tab.texts(css(".slider b")) == ["45", "29.9 L", "0"]
}

test "Undo takes back a run of years, and restores its plan" {
  tab = open_tab("/")
  expect tab.is_disabled("Undo")
  tab.type(draw, "60")
  tab.click("Work on to 1903")
  expect tab.texts(css(".year")) == ["1903"] and tab.is_disabled("Work on")
  tab.click("Undo")
  expect tab.texts(css(".masthead dd")) == ["1901", "Elvira", "₤600", "0 of 25"]
  expect tab.value(draw) == "60"
}

test "a debt costs eight percent" {
  tab = open_tab("/")
  tab.type(draw, "0")
  tab.click("Work the year")
  tab.click("Work the year")

  // That's 600, less 300 twice, and 6.75 liters of must at 22 and then at 19. Hail makes it 30.
  expect tab.texts(css(".purse")) == ["−₤278"]
  expect tab.texts(css(".reckoning dd")) == ["−₤203", "−₤300", "−₤22", "−₤803"]
}

test "a draw that the cask can't meet this year is still shown, since Work on keeps to it" {
  tab = games.open_in(1905)
  tab.click("Buy a cask")
  tab.click("Buy for ₤315")
  tab.type(draw, "100")
  for _ in 0..2 { tab.click("Work the year") }
  tab.click("Pay ₤800")
  expect tab.texts(css(".slider b"))[0] == "19 of 100"
  expect tab.has_text(css(".paper"), "Later years will draw up to 100, unless")

  tab.click("Work on to 1910")
  tab.click("Red seal of 1908")
  expect tab.texts(css(".fates li")) == ["95 sold in 1908 at ₤20 each"]
}

test "whatever came before, the page shows the year that's worked and the routine that's kept" {
  tab = games.open_after(games.drawn_moves(each(0..games.drawn_games)))
  readings = tab.texts(css(".slider b"))
  draws = readings[0].words().list().filter_map(word => word.to_int())
  grapes = Vineyard.all.filter(it => tab.is_checked(css("input[value={it.name}]")))

  tab.click("Work the year")
  house = games.saved_by(tab).replay().house
  entry = house.entries[house.entries.size - 1]
  expect draws.first() == entry.bottles_sold() and readings[1] == words.liters(entry.must)
  expect draws.last() == Int(house.habit.bottles) and grapes == [house.habit.grapes]
}

test "bottles that are laid down aren't in the reckoning, and the number carries over" {
  tab = open_tab("/")
  tab.type(lay_down, "20")
  expect tab.texts(css(".reckoning dt"))[..2] == ["25 Red seal at ₤20", "Grapes"]
  expect tab.texts(css(".reckoning dd")) == ["+₤500", "−₤248", "−₤300", "₤552"]
  expect tab.count(css(".why")) == 0
  tab.click("Work the year")
  tab.reload()
  expect tab.texts(css(".purse")) == ["₤552"] and tab.value(lay_down) == "20"
}

test "the plan says why fewer are laid down than it asks" {
  tab = games.open_after(games.years_laying_down([25, 25]))
  later = "Later years will lay down up to 25."
  expect tab.texts(css(".slider b")).last() == "10 of 25"
  expect tab.texts(css(".why"))
    == ["The rack has room for only 10, so 35 bottles will be sold. {later}"]
  tab.type(draw, "4")
  expect tab.texts(css(".slider b")).last() == "4 of 25"
  expect tab.texts(css(".why")) == ["The oldest cask gives only 4 this year. {later}"]
  tab.type(draw, "45")
  tab.click("Work the year")
  expect tab.texts(css(".why"))
    == ["The rack has room for none, so 45 bottles will be sold. {later}"]
}

test "selling from the rack makes room, and Undo brings back the rack and that plan" {
  tab = games.open_after(games.years_laying_down([25, 25]))
  expect tab.texts(css(".reckoning dt"))[0] == "35 Red seal at ₤20"
  expect tab.texts(css(".total dd")) == ["₤400"]

  tab.type(from_lot(1901), "5")
  readings: List<Text> = ["45", "11.3 L", "5 of 25", "0 of 25", "15 of 25"]
  expect tab.texts(css(".slider b")) == readings
  expect tab.texts(css(".reckoning dt"))[..2] == ["30 Red seal at ₤20", "5 Red seal of 1901 at ₤20"]
  tab.click("Work the year")
  expect tab.texts(css(".purse")) == ["₤400"]
  expect tab.texts(css(".from-rack b")) == ["0 of 20", "0 of 25", "0 of 15"]

  tab.click("Undo")
  expect tab.texts(css(".stored")) == ["50 of its 60 places are taken."]
  expect tab.texts(css(".slider b")) == readings
}

test "the reckoning lists each lot at this year's price for its own seal" {
  greedy = Plan { ..season.founders_plan, bottles: 100 }
  moves =
    games.years_laying_down([10]) + [:work(greedy, 5), :work(Plan { ..greedy, lay_down: 8 }, 1)]
  tab = games.open_after(moves + games.years_laying_down(List.filled(7, 0)))
  expect tab.texts(css(".from-rack span:first-child:not(.seal)"))[0] == "1901 Red seal 55.6, at ₤16"
  tab.type(from_lot(1907), "8")
  tab.type(from_lot(1901), "3")
  expect tab.texts(css(".reckoning dt"))[1..3]
    == ["3 Red seal of 1901 at ₤16", "8 Kitchen of 1907 at ₤4"]
  expect tab.texts(css(".reckoning dd"))[1..3] == ["+₤48", "+₤32"]
  tab.type(from_lot(1901), "0")
  expect tab.texts(css(".reckoning dt"))[1..3] == ["8 Kitchen of 1907 at ₤4", "Grapes"]
}

test "Work on stops at a full rack, and at new prices for a racked bottle" {
  tab = games.open_in(1909)
  expect tab.is_visible("Work on to 1912")
  tab.type(lay_down, "30")
  tab.click("Work on to 1911")
  expect tab.texts(css(".stored")) == ["60 of its 60 places are taken."]
  tab.click("Undo")
  expect tab.count(css(".racked")) == 0 and tab.value(lay_down) == "30"

  later = games.open_in(1914)
  expect later.is_visible("Work on to 1916")
  later.type(lay_down, "1")
  expect later.is_disabled("Work on")
}

test "one press plans to sell every lot, and another to sell none" {
  tab = games.open_after(games.years_laying_down(List.filled(18, 3)))
  expect tab.texts(css(".total dd")) == ["₤5,672"]
  tab.click("Sell every lot")
  expect tab.texts(css(".from-rack b")) == List.filled(18, "3 of 3")
  expect tab.texts(css(".total dd")) == ["₤6,914"] and tab.value(lay_down) == "3"
  tab.click("Sell none")
  expect tab.texts(css(".total dd")) == ["₤5,672"] and tab.value(lay_down) == "3"
}

test "selling every lot or none leaves the rest of the plan alone, and is for this year only" {
  tab = games.open_after(games.years_laying_down([20, 7]))
  tap_the_oak(tab)
  tab.type(must, "2")
  tab.type(from_lot(1901), "5")
  tab.click("Sell none")
  expect tab.texts(css(".slider b")) == ["45", "20", "2.0 L", "0 of 20", "0 of 7", "7"]
  tab.type(from_lot(1901), "5")
  tab.click("Sell every lot")
  expect tab.texts(css(".slider b")) == ["45", "20", "2.0 L", "20 of 20", "7 of 7", "7"]
  tab.click("Work the year")
  expect tab.texts(css(".from-rack b")) == ["0 of 7"]
}

test "a draw that an empty cask can't meet can be changed, and changed back" {
  tab = games.open_after(games.stripping(1921) + [:take_keys])
  expect tab.texts(css(".slider b"))[0] == "0 of 100"
  tab.type(draw, "40")
  expect tab.texts(css(".slider b"))[0] == "0 of 40"
  expect tab.has_text(css(".outlook"), "scores 56.6 in 1961")
  expect tab.has_text(css(".prospects"), "the bank sells the house after the work of 1936.")

  tab.type(draw, "100")
  expect tab.has_text(css(".outlook"), "scores 39.2 in 1961")
  expect tab.has_text(css(".prospects"), "a debt of ₤2,211 in 1941.")

  tab.type(draw, "40")
  tab.click("Work the year")
  expect tab.texts(css(".purse")) == ["₤6,805"] and tab.texts(css(".slider b"))[0] == "0 of 40"
}

test "a draw can be set above or below what the cask can spare" {
  tab = games.open_after(games.stripping(1919))
  expect tab.texts(css(".slider b"))[0] == "30 of 100"
  for (wanted, reading) in [("60", "30 of 60"), ("20", "20"), ("100", "30 of 100")] {
    tab.type(draw, wanted)
    expect tab.texts(css(".slider b"))[0] == reading
  }
}

test "the bottles to lay down can be changed while none are drawn" {
  last_year = Move.work(Plan { ..games.stripping_plan, lay_down: 20 }, 1)
  tab = games.open_after(games.stripping(1920) + [last_year, :take_keys])
  expect tab.texts(css(".slider b")).last() == "0 of 20"
  for wanted in ["5", "20"] {
    tab.type(lay_down, wanted)
    expect tab.texts(css(".slider b")).last() == "0 of {wanted}"
  }
}

// What a reading such as "30 of 100" says is given this year, and what's asked for.
fn given_and_asked(tab: BrowserTab, at: Size) -> (Int, Int) {
  numbers = tab.texts(css(".slider b"))[at].words().list().filter_map(word => word.to_int())
  (numbers[0], numbers[numbers.size - 1])
}

test "whatever left the plan short, its sliders go anywhere up to what was asked, and back" {
  set_time_limit(120s)
  seed = each(0..games.drawn_games)
  var rng = random.new(seed)
  usual = Plan { ..games.stripping_plan, bottles: 80 + rng.below(21), lay_down: 1 + rng.below(6) }
  tab = games.open_after(games.stripping(1912 + seed % 7) + [:work(usual, 1)])

  // A small cask at the foot can't meet a draw that was set this year either.
  tab.type(draw, tab.attribute(draw, "max") else "")
  tab.type(lay_down, tab.attribute(lay_down, "max") else "")
  tab.click("Buy a cask")
  tab.click(css("input[value='10']"))
  tab.click("Buy for ₤270")

  for (slider, at) in [(lay_down, 3), (draw, 0)] {
    (given, asked) = given_and_asked(tab, at)
    expect given < asked
    for wanted in [0, asked, rng.below(asked), asked, rng.below(asked)] {
      tab.type(slider, "{wanted}")
      expect given_and_asked(tab, at) == (min(wanted, given), wanted)
      expect tab.value(slider) == "{wanted}"
    }

    // A move that takes no time doesn't shorten the slider.
    tab.click("Add 60 places for ₤600")
    tab.click("Undo")
    tab.type(slider, "{asked}")
    expect given_and_asked(tab, at) == (given, asked)
  }
}

test "a draw that was given up is out of reach next year, but not once that year is undone" {
  tab = games.open_after(games.stripping(1919))
  tab.type(draw, "60")
  tab.click("Work the year")
  expect tab.attribute(draw, "max") == "60"
  tab.click("Undo")
  expect (tab.value(draw), tab.attribute(draw, "max")) == ("60", "100")
}

test "each slider reaches as far as there's anything to draw, buy or lay down" {
  tab = open_tab("/")
  tap_the_oak(tab)
  sliders = [draw, younger_draw, must, lay_down]
  expect sliders.map(slider => tab.attribute(slider, "max") else "") == ["102", "432", "14", "45"]
  expect tab.texts(css(".slider b")) == ["45", "20", "13.3 L", "0"]
}
