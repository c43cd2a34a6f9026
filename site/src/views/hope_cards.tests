import test_tabs { css, wait }
import ../rules/house { Move }
import ../rules/saved { Saved }
import ../rules/season { Plan }
import ./controls { draw, lay_down }
import ./games

with test_tabs

test "an order's card says when the plan fills it, and the bonus is paid once" {
  tab = games.open_in(1903)
  expect tab.texts(css(".hope.open p")) == ["70 bottles, Red seal or better. +₤500"]
  tab.type(draw, "70")
  expect tab.texts(css(".hope.open p")) == ["This plan fills the order, for ₤500 extra."]
  expect tab.texts(css(".reckoning dd"))[..2] == ["+₤1,400", "+₤500"]
  tab.click("Work the year")
  expect tab.texts(css(".hope.met strong")) == ["The Two Mules inn"]
  expect tab.texts(css(".laurels")) == ["1 of 25"]
  expect not tab.texts(css(".reckoning dd")).has("+₤500")
}

test "a wish is paid for once, even by a double click" {
  tab = games.open_in(1907)
  expect tab.texts(css(".hope.missed strong")) == ["The Two Mules inn"]

  // Six years of 600 lire, less grapes in three fair years, two golden ones and one of hail.
  purse = 600 + 6 * 600 - 3 * 248 - 2 * 214 - 338
  expect tab.texts(css(".purse")) == [words.lire(purse)]
  tab.double_click("Pay ₤800")
  expect tab.texts(css(".purse")) == [words.lire(purse - 800)]
  expect tab.texts(css(".hope.met p")) == ["The children slept dry."]
}

test "a house that the bank has sold isn't told that its plan fills an order" {
  sparing = Move.work(Plan { bottles: 35, grapes: :hillside }, 5)
  lavish = Move.work(Plan { bottles: 35, grapes: :old_vines }, 1)
  tab = games.open_after([
    :buy_cask(:cherry, 10),
    sparing,
    sparing,
    :buy_cask(:chestnut, 100),
    lavish,
  ])
  expect tab.is_visible("The bank sells the house") and tab.texts(css(".year")) == ["1912"]
  expect tab.texts(css(".hope p"))[2] == "30 bottles, Red seal or better, 2 years in cherry. +₤800"
}

test "however a keeper's time ends, each of the five hopes has been met or missed" {
  // This keeper stops selling after so many years, and is ruined unless the twenty are nearly up.
  good_years = each(0, 1, 4, 8, 18)
  var house = Saved {}.replay().house, moves = List<Move>()
  while house.stage is :working {
    bottles = if moves.size < good_years { 45 } else { 0 }
    move = Move.work(Plan { bottles, grapes: :hillside }, 1)
    expect house.play(move)
    moves.push(move)
  }

  expect (house.stage is :ruined) == (good_years < 18)
  expect games.open_after(moves).count(css(".hope.met, .hope.missed")) == 5
}

test "an order's card offers the bottles that the plan lacks, for this year only" {
  tab = games.open_after(games.years_laying_down([20, 20]))
  tab.type(lay_down, "0")
  expect tab.texts(css(".offered")) == ["20 of 1901 (55.6) and 5 of 1902 (55.8)"]
  tab.click("Add 25 from the rack")
  expect tab.texts(css(".hope.open p")) == ["This plan fills the order, for ₤500 extra."]
  expect tab.texts(css(".from-rack b")) == ["20 of 20", "5 of 20"]

  tab.click("Work the year")
  expect tab.texts(css(".masthead dd")) == ["1904", "Elvira", "₤1,800", "1 of 25"]

  // The plaques hold still while the year is being shown.
  wait(5s)
  expect tab.texts(css(".plaque .score")).last() == "55.7"
  expect tab.texts(css(".lot")) == ["Lot of 1902 15 bottles at 55.8"]
  expect tab.texts(css(".from-rack b")) == ["0 of 15"] and tab.count(css(".offered")) == 0
}

test "an order's card offers nothing from an empty rack, or before the order is open" {
  tab = games.open_in(1903)
  tab.type(draw, "70")
  tab.type(lay_down, "1")
  expect tab.texts(css(".hope.open p")) == ["70 bottles, Red seal or better. +₤500"]
  expect tab.texts(css(".total dd")) == ["₤2,005"]

  early = games.open_after(games.years_laying_down([30]))
  early.type(lay_down, "0")
  expect early.count(css(".offered")) == 0
}

test "an offer from many lots names the first three, and counts the rest" {
  // It takes a few sparing years for the oldest cask to taste of cherry.
  sparing = Plan { bottles: 35, grapes: :hillside }
  saving = Move.work(Plan { ..sparing, lay_down: 4 }, 3)
  tab = games.open_after([:buy_cask(:cherry, 10), :work(sparing, 5), saving, saving])
  tab.type(lay_down, "0")
  tab.type(draw, "12")
  expect tab.is_visible("Add 18 from the rack")
  expect tab.has_text(css(".offered"), ") and 6 from 2 other lots")
}
