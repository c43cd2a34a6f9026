import test_tabs { css, open_tab }
import ../rules/house { Move }
import ../rules/season { Plan }
import ./controls { draw }
import ./games

with test_tabs

test "the heir gets the very cellar that was left, and can't undo what led to it" {
  tab = games.open_in(1921)
  expect tab.is_visible("Elvira the Caretaker") and tab.count(css(".earned")) == 0
  score = tab.texts(css(".plaque .score"))[3]
  expect tab.has_text(
    css(".deeds"),
    "at 55.6 points, sold 900 bottles, and left it at {score}, with the cellar 95% full",
  )
  expect tab.has_text(css(".deeds"), "Nothing was left in the rack.")
  expect tab.count(css(".hope.missed")) == 5
  left = (tab.texts(css(".plaque")), tab.texts(css(".purse")))

  tab.click("Give Tullio the keys")
  tab.press("escape")
  expect tab.texts(css(".keeper")) == ["Elvira"] and not tab.is_disabled("Undo")

  tab.click("Give Tullio the keys")
  tab.click("Hand it on")
  expect tab.texts(css(".keeper")) == ["Tullio"] and tab.is_disabled("Undo")
  expect (tab.texts(css(".plaque")), tab.texts(css(".purse"))) == left
  expect tab.texts(css(".reckoning dd"))[2] == "−₤500"
}

test "the bank warns before it sells the house, and the last move can be taken back" {
  tab = open_tab("/")
  tab.type(draw, "0")
  for _ in 0..4 { tab.click("Work the year") }
  expect tab.is_visible("That is past the bank's limit of ₤1,800. It will sell the house.")
  tab.click("Work the year")
  expect tab.is_visible("The bank sells the house") and tab.is_disabled("Buy a cask")
  tab.click("Take back the last move")
  tab.type(draw, "45")
  expect tab.is_visible("The bank lends up to ₤1,800, at 8% a year.")
}

test "a century ends with a verdict and five portraits, and another can begin" {
  tab = games.open_careful_game(2001)
  expect tab.has_text(css(".judgment"), "18 of 25 laurels. A great house.")
  expect tab.is_visible("The casks that Livia inherits still hold 3 ml of the harvest of 1876.")
  tab.type("Follow a harvest", "Harvest of 1876")
  expect tab.is_visible("3 ml of 60,000 remains")

  tab.click("The family")
  expect tab.count(css(".casks-left .barrel")) == 6 + 4 * 8
  expect tab.texts(css(".chronicle h3"))[..3]
    == ["Elvira the Magnificent", "Tullio the Patient", "Marisa the Austere"]
  expect tab.count(css(".chronicle h3")) == 5 and tab.count(css(".chronicle .earned")) == 18

  tab.click("Begin another century")
  tab.click("Begin again")
  tab.reload()
  expect tab.texts(css(".masthead dd")) == ["1901", "Elvira", "₤600", "0 of 25"]
}

test "thinking better of a new game keeps the old one" {
  tab = games.open_in(1905)
  tab.click("New game")
  tab.click("Cancel")
  expect tab.texts(css(".year")) == ["1905"]
}

test "each farewell says what's left in the rack, and counts only that keeper's sales" {
  elvira = games.years_laying_down([20]) + games.years_laying_down(List.filled(19, 0))
  first = games.open_after(elvira)
  expect first.has_text(css(".deeds"), "sold 880 bottles")
  expect first.has_text(css(".deeds"), "₤6,860 in the purse. 20 bottles were left in the rack.")
  first.close()

  tullio =
    [Move.take_keys, games.year_selling(1901, 19)] + games.years_laying_down(List.filled(19, 0))
  tab = games.open_after(elvira + tullio)
  tab.click("The family")
  expect tab.has_text(css(".paper .deeds"), "sold 919 bottles")
  expect tab.has_text(css(".paper .deeds"), " 1 bottle was left in the rack.")
  expect tab.texts(css(".chronicle .deeds"))[0].contains(" 20 bottles were left in the rack.")
}

test "a full rack doesn't stay the bank's hand" {
  tab = games.open_after(
    games.years_laying_down([45, 15]) + [:work(Plan { bottles: 0, grapes: :hillside }, 5)]
  )
  expect tab.is_visible("The bank sells the house") and tab.texts(css(".year")) == ["1907"]
  expect tab.has_text(css(".paper"), "₤1,800. 60 bottles were left in the rack.")
}

test "an heir who buys an empty cask for the foot of the stairs still found what the parent left" {
  var moves = games.stripping(1921) + [:take_keys, :buy_cask(:chestnut, 10)]
  is_replacing = each(false, true)
  if is_replacing { moves.push(:replace_cask(1, :chestnut, 40)) }
  moves += List.filled(20, Move.work(Plan { bottles: 100, grapes: :plain }, 1))

  tab = games.open_after(moves)
  tab.click("The family")
  expect tab.texts(css(".chronicle .deeds"))[0].contains("left it at 56.7")
  for place in [".paper", ".chronicle"] {
    deeds = tab.texts(css("{place} .deeds")).last() else ""
    expect deeds.contains(
      "found the oldest cask at 56.7 points, sold 1,035 bottles, and left it at 41.1"
    )
    expect deeds.contains(if is_replacing { "a debt of ₤216." } else { "₤84 in the purse." })
    expect tab.texts(css("{place} h3")).last() == "Tullio the Thirsty"
  }
}

test "a keeper who grants both wishes is the Beloved, and is remembered for them" {
  year = Move.work(season.founders_plan, 1)
  tab = games.open_after(
    List.filled(6, year)
      + [:grant(:roof)]
      + List.filled(9, year)
      + [:grant(:parcels)]
      + List.filled(5, year)
  )
  expect tab.is_visible("Elvira the Beloved")
    and tab.has_text(css(".deeds"), "₤5,460 in the purse.")
  expect tab.texts(css(".deeds"))[0]
    .ends_with("The children slept dry. Tullio came home, thin but whole.")
  expect tab.texts(css(".laurels")) == ["2 of 25"]
}
