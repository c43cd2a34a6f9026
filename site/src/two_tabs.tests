// Tabs share one game, so what's open or chosen in one can be overtaken by a move in another.
import json
import test_tabs { css, open_tab }
import ./rules/house { Move }
import ./rules/houses { first_seed }
import ./rules/players
import ./rules/saved { Saved }
import ./rules/season { Plan }
import ./views/controls { changes, choose_replacement, draw }
import ./views/games

with test_tabs

test "two tabs play the same game" {
  (first, second) = (open_tab("/"), open_tab("/"))
  second.type(draw, "100")
  first.click("Work the year")
  expect second.value(draw) == "45"
  second.click("Work the year")
  expect first.texts(css(".year")) == ["1903"]
}

test "a tab that hasn't yet heard of another's move doesn't save over it" {
  tab = open_tab("/")
  expect tab.texts(css(".purse")) == ["₤600"]
  theirs = `{"seed":4,"moves":[{"buy_cask":["cherry",10]}]}`
  tab.store(:local, "vinegar-stairs", theirs, is_heard: false)
  tab.click("Work the year")
  expect tab.stored(:local, "vinegar-stairs") == theirs
  expect tab.texts(css(".masthead dd")) == ["1901", "Elvira", "₤330", "0 of 25"]

  // The year that was dropped isn't shown as though it had been worked.
  expect (tab.count(css(".playing")), tab.count(css(".plaque"))) == (0, 5)
}

test "beginning again in a tab that has missed forty years doesn't erase them" {
  tab = open_tab("/")
  theirs = json.encode(Saved { moves: players.careful_moves(first_seed, 1942) })
  tab.store(:local, "vinegar-stairs", theirs, is_heard: false)
  tab.click("New game")
  tab.click("Begin again")
  expect tab.texts(css(".year")) == ["1942"] and tab.stored(:local, "vinegar-stairs") == theirs
}

test "a choice that was made about one game never changes another" {
  (year, buttons) = changes[each(0..changes.size)]
  tab = games.open_in(year)
  theirs = json.encode(Saved { ..games.saved_by(tab), seed: 2 })
  for button in buttons[..buttons.size - 1] { tab.click(button) }
  last = buttons[buttons.size - 1]
  expect tab.is_visible(last)

  // A tab that hears of their game shows it at once. Only an open question is about the old one.
  is_heard = last is "Hand it on" | "Begin again" and each(false, true)
  tab.store(:local, "vinegar-stairs", theirs, is_heard: is_heard)
  if tab.is_visible(last) { tab.click(last) }
  expect tab.stored(:local, "vinegar-stairs") == theirs
}

test "the question of the keys is withdrawn if another tab changes the cellar" {
  tab = games.open_in(1921)
  tab.click("Give Tullio the keys")
  expect tab.is_visible("Hand it on")

  other = open_tab("/")
  other.click("Undo")
  other.type(draw, "100")
  other.click("Work the year")
  expect not tab.is_visible("Hand it on") and not tab.is_disabled("Undo")
}

test "the cooper goes on offering an extra cask after another tab's year, with a new forecast" {
  tab = open_tab("/")
  tab.click("Buy a cask")
  open_tab("/").click("Work the year")
  expect not tab.is_disabled("Buy for ₤315")
  expect tab.texts(css("dialog .legend li"))
    == ["With it, the oldest cask scores 59.6 in 1942", "Without it, 54.7"]
}

test "another tab's year closes a replacement or a tasting, but not the rules" {
  (button, open_afterward) =
    each(("How to play", 1), ("Replace a cask", 0), ("Taste cask 1, the 60 L oak", 0))
  tab = open_tab("/")
  tab.click(button)
  expect tab.count(css("dialog")) == 1
  open_tab("/").click("Work the year")
  expect tab.count(css("dialog")) == open_afterward
}

test "the cooper withdraws a replacement when another tab moves the casks" {
  tab = games.open_after([:buy_cask(:cherry, 15)])
  choose_replacement(tab, each(4, 5), :chestnut, 15)
  open_tab("/").click("Undo")
  expect tab.count(css("dialog")) == 0 and tab.texts(css(".purse")) == ["₤600"]
  tab.click("Replace a cask")
  expect tab.is_checked(css("input[value=cask-4]"))
}

test "the tasting of a cask that another tab took back doesn't open again by itself" {
  tab = games.open_after([:buy_cask(:cherry, 15)])
  tab.click("Taste cask 5, the 15 L mulberry")
  open_tab("/").click("Undo")
  for button in ["Buy a cask", "Buy for ₤315"] { tab.click(button) }
  expect tab.count(css("dialog")) == 0
}

test "a lot's tasting closes when another tab takes the lot back" {
  tab = games.open_after(games.years_laying_down([20]))
  tab.click(css(".lot"))
  expect tab.count(css("dialog")) == 1
  open_tab("/").click("Undo")
  expect tab.count(css("dialog")) == 0
}

test "nothing that was chosen in a game shows once that game has gone, or if it comes back" {
  tab = games.open_after([:work(season.founders_plan, 1), :buy_cask(:cherry, 15)])
  ours = json.encode(games.saved_by(tab))
  choice =
    each("Taste cask 5, the 15 L mulberry", "Red seal of 1901", "Buy a cask", "Follow a harvest")
  if choice == "Follow a harvest" { tab.type(choice, "Harvest of 1901") } else { tab.click(choice) }
  chosen = css("dialog, .remainder")
  expect tab.count(chosen) == 1

  // This house bought nothing, sold nothing and was ruined.
  idle = Move.work(Plan { bottles: 0, grapes: :plain, most_must: 0 }, 5)
  for text in [json.encode(Saved { moves: [idle, idle] }), ours] {
    tab.store(:local, "vinegar-stairs", text)
    expect tab.count(chosen) == 0
  }
}
