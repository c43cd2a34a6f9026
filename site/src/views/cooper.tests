import test_tabs { css, open_tab }
import ./games

with test_tabs

test "a cask is bought at its price, stands where the cooper said, and does what he forecast" {
  tab = open_tab("/")
  tab.click("Buy a cask")
  tab.click(css("input[value='25']"))
  expect tab.has_text(css(".placing"), "below the 40 L chestnut")
  promises = tab.texts(css("dialog .legend li"))
  expect promises[1] == "Without it, 54.6"
  tab.click("Buy for ₤405")
  expect tab.texts(css(".plaque .wood")) == ["Oak", "Chestnut", "Cherry", "Chestnut", "Mulberry"]
  expect tab.texts(css(".purse")) == ["₤195"]
  expect tab.has_text(css(".outlook p"), promises[0].replace("With it, the oldest cask ", ""))
}

test "a cask that costs too much can't be bought, and leaving costs nothing" {
  tab = open_tab("/")
  tab.click("Buy a cask")
  tab.click(css("input[value=juniper]"))
  expect tab.is_disabled("Buy for ₤1,050") and tab.is_visible("You are ₤450 short.")
  tab.press("escape")
  expect tab.count(css("dialog")) == 0 and tab.texts(css(".purse")) == ["₤600"]
}

test "a new cask keeps the planned draw, but takes out a tap whose cask may have moved" {
  tab = open_tab("/")
  tab.type("Bottles from the oldest cask", "12")
  tab.type("Tap a younger cask", "Also tap the 25 L chestnut (Kitchen)")
  tab.click("Buy a cask")
  tab.click("Buy for ₤315")
  expect tab.texts(css(".reckoning dt"))[..2] == ["12 Red seal at ₤20", "Grapes"]
}

test "a save that buys a 37 L cask opens without it, and isn't charged for it" {
  tab = games.open_save(`{"seed": 4, "moves": [{"buy_cask": ["chestnut", 37]}]}`)
  expect tab.count(css(".plaque")) == 4 and tab.texts(css(".purse")) == ["₤600"]
}

test "the cooper has nothing for full stairs" {
  expect games.open_careful_game(1970).is_disabled("The stairs are full")
}

test "the cooper doesn't promise to fill a cask from one that has little to spare" {
  tab = games.open_after([:buy_cask(:chestnut, 40)])
  tab.click("Buy a cask")
  tab.click(css("input[value='40']"))

  // The oak had 58.2 liters, gave 40, and keeps 15.
  expect tab.has_text(css(".placing"), "below the 60 L oak, which can spare only 3.2 L for it")
}

test "in any cellar, the cooper says where each size will stand and what it will hold" {
  tab = games.open_after(games.drawn_moves(each(0..games.drawn_games)))
  before = games.saved_by(tab).replay().house.stock.cellar
  tab.click("Buy a cask")
  for size in cask.sizes {
    tab.click(css("input[value='{size}']"))
    var after = copy before
    house.set_up_cask(edit after, :cherry, size)
    at = after.casks.find_where(it => it.wood is :cherry) else panic("it wasn't set up")
    held = after.casks[at].volume()
    if at == 0 {
      expect tab.has_text(css(".placing"), "at the top, and you'll need to buy {size} L")
      continue
    }

    expect tab.has_text(css(".placing"), "below the {words.cask_name(after.casks[at - 1])}")
    promise = if held == size * 1000 {
      "be filled from it"
    } else if held == 0 {
      "can spare nothing"
    } else {
      "can spare only {words.liters(held)}"
    }

    expect tab.has_text(css(".placing"), promise)
  }
}
