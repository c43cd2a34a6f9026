import test_tabs { BrowserTab, css, open_tab }
import ./controls { choose_replacement, draw, lay_down, tap_the_oak, younger_draw }
import ./games

with test_tabs

test "a cask is bought at its price, stands where the cooper said, and does what he forecast" {
  tab = open_tab("/")
  tab.click("Buy a cask")
  tab.click(css("input[value='25']"))
  expect tab.has_text(css(".placing"), "below the 40 L chestnut")
  promises = tab.texts(css("dialog .legend li"))
  expect promises[1] == "Without it, 54.6"
  tab.click("Buy for ₤405")
  expect tab.texts(css(".plaque .wood")) == ["Oak", "Chestnut", "Cherry", "Chestnut", "Mulberry"]
  expect tab.texts(css(".purse")) == ["₤195"]
  expect tab.has_text(css(".outlook p"), promises[0].replace("With it, the oldest cask ", ""))
}

test "a cask that costs too much can't be bought, and leaving costs nothing" {
  tab = open_tab("/")
  tab.click("Buy a cask")
  tab.click(css("input[value=juniper]"))
  expect tab.is_disabled("Buy for ₤1,050") and tab.is_visible("You are ₤450 short.")
  tab.press("escape")
  expect tab.count(css("dialog")) == 0 and tab.texts(css(".purse")) == ["₤600"]
}

test "a new cask keeps the planned draw, but takes out a tap whose cask may have moved" {
  tab = open_tab("/")
  tab.type(draw, "12")
  tab.type("Tap a younger cask", "Also tap the 25 L chestnut (Kitchen)")
  tab.click("Buy a cask")
  tab.click("Buy for ₤315")
  expect tab.texts(css(".reckoning dt"))[..2] == ["12 Red seal at ₤20", "Grapes"]
}

test "the cooper has no extra cask for full stairs" {
  expect games.open_careful_game(1970).is_disabled("The stairs are full")
}

test "the cooper doesn't promise to fill a cask from one that has little to spare" {
  tab = games.open_after([:buy_cask(:chestnut, 40)])
  tab.click("Buy a cask")
  tab.click(css("input[value='40']"))

  // The oak had 58.2 liters, gave 40, and keeps 15.
  expect tab.has_text(css(".placing"), "below the 60 L oak, which can spare only 3.2 L for it")
}

test "in any cellar, the cooper says where each size will stand and what it will hold" {
  tab = games.open_after(games.drawn_moves(each(0..games.drawn_games)))
  before = games.saved_by(tab).replay().house.stock.cellar
  tab.click("Buy a cask")
  for size in cask.sizes {
    tab.click(css("input[value='{size}']"))
    var after = copy before
    after.set_up(:cherry, size)
    at = after.casks.find_where(it => it.wood is :cherry) else panic("it wasn't set up")
    held = after.casks[at].volume()
    if at == 0 {
      expect tab.has_text(css(".placing"), "at the top, and you'll need to buy {size} L")
      continue
    }

    expect tab.has_text(css(".placing"), "below the {words.cask_name(after.casks[at - 1])}")
    promise = if held == size * 1000 {
      "be filled from it"
    } else if held == 0 {
      "can spare nothing"
    } else {
      "can spare only {words.liters(held)}"
    }

    expect tab.has_text(css(".placing"), promise)
  }
}

test "a cask is replaced at its price, keeps its vinegar, and does what the cooper forecast" {
  tab = open_tab("/")
  tab.click("The ledger")
  ledger = tab.texts(css(".totals, td"))
  choose_replacement(tab, 3, :cherry, 25)
  expect tab.has_text(css(".placing"), "on the same step, below the 40 L chestnut.")
  expect tab.texts(css("dialog .legend li"))
    == ["With it, the oldest cask scores 58.9 in 1941", "Without it, 54.6"]
  expect tab.count(css("dialog .alert")) == 0

  tab.click("Replace for ₤405")
  expect tab.texts(css(".masthead dd")) == ["1901", "Elvira", "₤195", "0 of 25"]
  expect tab.texts(css(".plaque .wood")) == ["Oak", "Chestnut", "Cherry", "Mulberry"]
  expect tab.has_text(css(".outlook header p"), "scores 58.9 in 1941")
  expect ledger.size > 1 and tab.texts(css(".totals, td")) == ledger

  tab.click("Taste cask 3, the 25 L cherry")
  expect tab.has_text(css(".mixture"), "in 23,500 ml") and tab.has_text(css(".verdict"), "46.4")
  expect not tab.has_text(css(".marks"), "cherry")
  for button in ["Close", "Work the year", "Taste cask 3, the 25 L cherry"] { tab.click(button) }
  expect tab.has_text(css(".mixture"), "in 23,750 ml") and tab.has_text(css(".verdict"), "47.5")
  expect tab.has_text(css(".marks"), "cherry 1.0") and tab.texts(css(".purse")) == ["₤547"]
}

test "a larger cask stays at the foot while the order of sizes allows" {
  tab = open_tab("/")
  choose_replacement(tab, 4, :mulberry, 25)
  expect tab.has_text(css(".placing"), "on the same step, below the 25 L chestnut.")
  expect tab.has_text(css(".placing"), "has 7,700 ml above its tap")
  expect tab.count(css("dialog .alert")) == 0
  tab.click("Replace for ₤315")
  expect tab.texts(css(".reckoning dt"))[0] == "45 Red seal at ₤20"
  expect tab.texts(css(".total dd")) == ["₤417"]
}

test "the cooper warns when the cask above will become the oldest" {
  tab = open_tab("/")
  choose_replacement(tab, 4, :chestnut, 60)
  expect tab.has_text(css(".placing"), "2 steps further up, below the 60 L oak.")
  expect tab.has_text(css("dialog .warning"), "The 25 L chestnut will become the oldest.")
  expect tab.has_text(css("dialog .warning"), "scores 46.4, against 55.6")

  tab.click("Replace for ₤400")
  expect tab.texts(css(".plaque .score")) == ["25.2", "55.6", "39.3", "46.4"]
  expect tab.texts(css(".reckoning dt"))[0] == "45 Kitchen at ₤6"
  tab.click("Taste cask 2, the 60 L chestnut")
  expect tab.has_text(css("dialog"), "It has 0 ml above its tap")
  expect tab.has_text(css(".mixture"), "in 13,950 ml")
}

test "the cooper warns when the new cask will itself become the oldest" {
  tab = games.open_after([:replace_cask(3, :chestnut, 60)])
  choose_replacement(tab, 2, :chestnut, 15)
  expect tab.has_text(css(".placing"), "2 steps further down, below the 25 L chestnut.")
  expect tab.has_text(css("dialog .warning"), "The new cask will become the oldest.")
  expect tab.has_text(css("dialog .warning"), "scores 55.6, against 46.4")
}

test "a cask can be replaced on full stairs, but not on credit" {
  year = Move.work(season.founders_plan, 1)
  tab = games.open_after(
    List.filled(4, [Move.buy_cask(:chestnut, 10), year]).flat_map(it => it) + List.filled(6, year)
  )
  expect tab.is_disabled("The stairs are full") and tab.texts(css(".purse")) == ["₤610"]
  choose_replacement(tab, 8, :juniper, 10)
  expect tab.is_disabled("Replace for ₤900") and tab.is_visible("You are ₤290 short.")

  tab.click(css("input[value=cherry]"))
  tab.click("Replace for ₤270")
  expect tab.texts(css(".purse")) == ["₤340"] and tab.count(css(".plaque")) == 8

  // A cask's button takes in its plaque, so the middle of a small one is on the stone between them.
  tab.click(css("[aria-label='Taste cask 8, the 10 L cherry'] .barrel"))
  expect tab.has_text(css(".mixture"), "in 9,112 ml") and tab.has_text(css(".verdict"), "58.0")
}

test "a replacement keeps the plan but for its tap, can be undone, and is saved" {
  tab = open_tab("/")
  tab.type(lay_down, "12")
  tap_the_oak(tab)
  choose_replacement(tab, 3, :cherry, 25)
  tab.click("Replace for ₤405")
  expect (tab.value(lay_down), tab.value("Tap a younger cask")) == ("12", "")

  // Undo can move the casks too.
  tap_the_oak(tab)
  tab.click("Undo")
  expect (tab.value(lay_down), tab.value("Tap a younger cask")) == ("12", "")
  expect tab.is_visible("Taste cask 3, the 25 L chestnut") and tab.texts(css(".purse")) == ["₤600"]

  choose_replacement(tab, 3, :cherry, 25)
  tab.click("Replace for ₤405")
  tab.reload()
  expect tab.is_visible("Taste cask 3, the 25 L cherry") and tab.texts(css(".purse")) == ["₤195"]
}

test "no cask is replaced until the heir has the keys" {
  tab = games.open_in(1921)
  expect tab.is_disabled("Replace a cask")
  for button in ["Give Tullio the keys", "Hand it on", "Replace a cask"] { tab.click(button) }
  expect not tab.is_disabled("Replace for ₤315")
}

test "the cooper offers the old cask's size, and refuses one that won't hold its vinegar" {
  tab = open_tab("/")
  tab.click("Replace a cask")
  tab.click(css("input[value=cask-3]"))
  expect tab.is_checked(css("input[value='25']"))
  tab.click(css("input[value='15']"))
  expect tab.texts(css("dialog .alert"))
    == ["The 25 L chestnut holds 23,500 ml, which won't fit in 15 L. Choose a larger size."]
  expect tab.is_disabled("Replace for ₤315")
  expect tab.texts(css("dialog .legend li")) == ["Without it, 54.6"]
}

test "in any cellar, the cooper says where a replacement will stand and which cask is oldest" {
  seed = each(0..games.drawn_games)
  tab = games.open_after(games.drawn_moves(seed))
  before = games.saved_by(tab).replay().house.stock.cellar
  (at, foot) = (before.foot() - seed % 4, before.foot())
  choose_replacement(tab, at + 1, :cherry, 100)
  for size in cask.sizes {
    tab.click(css("input[value='{size}']"))
    fits = before.casks[at].volume() <= size * 1000
    expect tab.has_text(css("dialog"), "won't fit") == not fits
    if not fits { continue }

    var after = copy before
    after.replace(at, :cherry, size)
    place = after.casks.find_where(it => it.wood is :cherry) else panic("it wasn't set up")
    above = if place == 0 { "the top" } else { words.cask_name(after.casks[place - 1]) }
    expect tab.has_text(css(".placing"), "{above}.")
    expect tab.has_text(css(".placing"), "same step") == (place == at)
    expect tab.has_text(css("dialog"), "will become the oldest")
      == (after.casks[foot].contents != before.casks[foot].contents)
  }
}

test "the forecast leaves out a younger cask's tap, but the plan keeps it if nothing is bought" {
  tab = open_tab("/")
  tab.type(draw, "60")
  is_tapped = each(false, true)
  if is_tapped {
    tap_the_oak(tab)
    tab.type(younger_draw, "400")
  }

  tab.click("Buy a cask")
  expect tab.texts(css("dialog .legend li"))
    == ["With it, the oldest cask scores 52.7 in 1941", "Without it, 48.6"]
  tab.click("Not now")
  if is_tapped {
    expect tab.texts(css(".slider b")) == ["60", "400", "45.0 L", "0"]
  }
}

test "the cooper forgets an extra cask's wood and size once he's left" {
  tab = open_tab("/")
  tab.click("Buy a cask")
  for choice in ["juniper", "40"] { tab.click(css("input[value='{choice}']")) }
  expect tab.is_visible("Buy for ₤1,800")
  for button in ["Not now", "Buy a cask"] { tab.click(button) }
  expect tab.is_visible("Buy for ₤315")
}

test "a replacement's size is kept when another cask is chosen, until the cooper is left" {
  tab = open_tab("/")
  tab.click("Replace a cask")
  for choice in ["40", "cask-1"] { tab.click(css("input[value='{choice}']")) }
  expect tab.texts(css("dialog .alert"))
    == ["The 60 L oak holds 58,200 ml, which won't fit in 40 L. Choose a larger size."]
  for button in ["Not now", "Replace a cask"] { tab.click(button) }
  expect tab.is_checked(css("input[value=cask-4]")) and tab.is_visible("Replace for ₤315")
}
