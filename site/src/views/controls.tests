// The controls that the tests of several views use.
import test_tabs { BrowserTab, css }
import ../rules/woods { Wood }

// The labels of the plan's sliders.
pub const draw = "Bottles from the oldest cask"
pub const younger_draw = "Bottles from that cask, this year only"
pub const must = "Must for the top cask"
pub const lay_down = "Bottles to lay down"

pub fn from_lot(year: Int) -> Text { "Bottles to sell from the lot of {year}" }

pub fn tap_the_oak(tab: BrowserTab) {
  tab.type("Tap a younger cask", "Also tap the 60 L oak (Pickling)")
}

// Casks are numbered from 1 at the top, as they are on the page.
pub fn choose_replacement(tab: BrowserTab, number: Int, wood: Wood, liters: Int) {
  tab.click("Replace a cask")
  for choice in ["cask-{number}", "{wood.name}", "{liters}"] {
    tab.click(css("input[value='{choice}']"))
  }
}

// Every way to change the game: a year in which it's offered, and the buttons to press.
pub const changes: List<(Int, List<Text>)> = [
  (1901, ["Work the year"]),
  (1901, ["Work on to 1903"]),
  (1901, ["Buy a cask", "Buy for ₤315"]),
  (1901, ["Replace a cask", "Replace for ₤315"]),
  (1901, ["Add 60 places for ₤600"]),
  (1907, ["Pay ₤800"]),
  (1902, ["Undo"]),
  (1921, ["Give Tullio the keys", "Hand it on"]),
  (1902, ["New game", "Begin again"]),
]
