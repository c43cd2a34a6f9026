const usual = season.founders_plan

fn house_in(year: Int, seed: Int) -> House {
  var house = House(seed)
  while house.year() < year { _ = house.play(:work(usual, 1)) }
  house
}

test "a lull ends at an order, a wish, hail or a handover" {
  expect quiet_years(house_in(1901, 2), usual) == 2
  expect quiet_years(house_in(1906, 2), usual) == 1
  expect quiet_years(house_in(1901, 12), usual) == 1
  expect quiet_years(house_in(1920, 2), usual) == 1
}

test "a lull ends before a year that would close in debt" {
  expect quiet_years(House(2), Plan { ..usual, bottles: 0 }) == 1
}

test "a lull ends when the oldest cask loses its seal" {
  var house = house_in(1907, 2)
  expect house.play(:grant(:roof))
  expect quiet_years(house, usual) == 5

  greedy = Plan { ..usual, bottles: 100 }
  expect house.play(:work(greedy, quiet_years(house, greedy)))
  expect house.entries.last()?.oldest.seal() == :red
  expect house.stock.taste_oldest().seal() == :kitchen
}
