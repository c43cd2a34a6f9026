import test_tabs { css, open_tab }
import ./games

with test_tabs

fn number_in(text: Str) -> Int { text.replace(",", "").to_int() else panic("not a number") }

test "the ledger's newest harvest has lost oak's three percent, and every row adds up" {
  tab = games.open_in(1902)
  tab.click("The ledger")
  cells = tab.texts(css("tbody tr > *"))
  expect cells[..6] == ["1901", "★★★☆☆", "11,250", "10,913", "0", "337"]
  expect cells.size == 25 * 6
  for row in cells.chunks(6) {
    expect number_in(row[2]) == row[3..].sum(it => number_in(it))
  }

  // The casks hold 140 liters less a year's 6.75, and 4.5 liters were bottled in each of 11 years.
  expect tab.has_text(css(".totals"), " 133,250 ml is in the casks, 49,500 ml was bottled")
  figures =
    tab.texts(css(".totals"))[0].replace(",", "").words().list().filter_map(word => word.to_int())
  expect figures[0] == figures[2..].sum()
}

test "a harvest can be followed down the stairs and into the bottles" {
  tab = games.open_in(1902)
  tab.set_reduced_motion(true)
  tab.type("Follow a harvest", "Harvest of 1901")
  expect tab.is_visible("10,913 ml of 11,250 remains")
  for casks in 1..=4 {
    expect (tab.count(css(".barrel .followed")), tab.count(css(".shelf .followed"))) == (casks, 0)
    tab.click("Work the year")
  }

  expect (tab.count(css(".shelf .followed")), tab.count(css(".trace"))) == (1, 4)
}

test "undoing the harvest that is being followed stops following it" {
  tab = open_tab("/")
  tab.click("Work the year")
  tab.type("Follow a harvest", "Harvest of 1901")
  tab.click("Undo")
  expect tab.count(css(".remainder")) == 0 and tab.value("Follow a harvest") == ""
}

test "a harvest that was followed in one game isn't followed in the next" {
  tab = games.open_in(1902)
  tab.type("Follow a harvest", "Harvest of 1901")
  for button in ["New game", "Begin again", "Work the year"] { tab.click(button) }
  expect tab.value("Follow a harvest") == ""
}

test "the ledger counts the rack's vinegar as bottled, and gives the bottles sold and racked" {
  tab = games.open_after(games.years_laying_down([20]) + [games.year_selling(1901, 3)])
  tab.click("The ledger")
  expect tab.has_text(css(".totals"), " 54,000 ml was bottled")
  expect tab.has_text(css(".bottles"), "has sold 73 bottles, and has 17 still in the rack.")
}
