import test_tabs { css, open_tab }
import ./games

with test_tabs

fn number_in(text: Str) -> Int { text.replace(",", "").to_int() else panic("not a number") }

test "the ledger's newest harvest has lost oak's three percent, and every row adds up" {
  tab = games.open_in(1902)
  tab.click("The ledger")
  cells = tab.texts(css("tbody tr > *"))
  expect cells[..6] == ["1901", "★★★☆☆", "11,250", "10,913", "0", "337"]
  expect cells.size == 25 * 6
  for row in cells.chunks(6) {
    expect number_in(row[2]) == row[3..].sum(it => number_in(it))
  }

  // The casks hold 140 liters less a year's 6.75, and 4.5 liters were bottled in each of 11 years.
  expect tab.has_text(css(".totals"), " 133,250 ml is in the casks, 49,500 ml was bottled")
  figures =
    tab.texts(css(".totals"))[0].replace(",", "").words().list().filter_map(word => word.to_int())
  expect figures[0] == figures[2..].sum()
}

test "the ledger counts the rack's vinegar as bottled, and gives the bottles sold and racked" {
  tab = games.open_after(games.years_laying_down([20]) + [games.year_selling(1901, 3)])
  tab.click("The ledger")
  expect tab.has_text(css(".totals"), " 54,000 ml was bottled")
  expect tab.has_text(css(".bottles"), "has sold 73 bottles, and has 17 still in the rack.")
}
