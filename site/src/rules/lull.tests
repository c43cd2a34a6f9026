import ./hopes { Order, Wish }
import ./houses { StartYear, house_in, laying, usual }
import ./players

test "a lull ends at an order, a wish, hail or a handover" {
  expect quiet_years(house_in(1901, seed: 2), usual) == 2
  expect quiet_years(house_in(1906, seed: 2), usual) == 1
  expect quiet_years(house_in(1901, seed: 12), usual) == 1
  expect quiet_years(house_in(1920, seed: 2), usual) == 1
}

test "a lull ends before a year that would close in debt" {
  expect quiet_years(House(2), Plan { ..usual, bottles: 0 }) == 1
}

test "a lull ends when the oldest cask loses its seal" {
  var house = house_in(1907, seed: 2)
  expect house.play(:grant(:roof))
  expect quiet_years(house, usual) == 5

  greedy = Plan { ..usual, bottles: 100 }
  expect house.play(:work(greedy, quiet_years(house, greedy)))
  expect house.entries.last()?.oldest.seal() == :red
  expect house.stock.taste_oldest().seal() == :kitchen
}

test "a lull ends when the rack has just become full, but not because it still is" {
  expect (quiet_years(house_in(1909), usual), quiet_years(house_in(1909), laying(30))) == (3, 2)

  var house = house_in(1907, seed: 2)
  expect house.play(:grant(:roof)) and house.play(:work(Plan { ..laying(60), bottles: 60 }, 1))
  expect house.rack.free_places() == 0 and quiet_years(house, laying(30)) == 4

  // It has room again after a sale, and then fills in the second year.
  expect quiet_years(house, laying(30).selling(1907, 40)) == 2
}

test "a lull ends at a change of prices only if the rack then holds a bottle" {
  expect quiet_years(house_in(1914), usual) == 2
  expect quiet_years(house_in(1914), laying(1)) == 1

  var house = house_in(1913)
  expect house.play(:work(laying(1), 1))
  expect (quiet_years(house, usual), quiet_years(house, usual.selling(1913, 1))) == (1, 2)
}

test "Work on is the plan and then its routine, and skips no year that needed the keeper" (
  seed: u8,
  year: StartYear,
  plan: Plan,
) {
  var start = House(seed)
  for move in players.careful_moves(seed, year) + [:take_keys] { _ = start.play(move) }
  if start.stage is :ruined { return }

  years = quiet_years(start, plan)
  var at_once = copy start, stepped = copy start
  expect at_once.play(:work(plan, years)) and stepped.play(:work(plan, 1))
  var was_full = start.rack.bottles() == start.rack.room
  for _ in 1..years {
    now = stepped.year()
    is_full = stepped.rack.bottles() == stepped.rack.room
    expect was_full or not is_full
    was_full = is_full
    expect stepped.rack.lots.is_empty()
      or calendar.era_of(now).prices == calendar.era_of(now - 1).prices
    expect stepped.weather() != :hail
    expect Order.all.all(it => not (it.year <= now <= it.year + 2) or stepped.has_filled(it))
    expect Wish.all.all(it => not (it.year <= now <= it.year + 2) or stepped.granted.has(it))
    expect stepped.stock.taste_oldest().seal() == start.stock.taste_oldest().seal()
    expect stepped.play(
      :work(Plan { bottles: plan.bottles, grapes: plan.grapes, lay_down: plan.lay_down }, 1)
    )
    expect stepped.purse >= 0
  }

  expect at_once == stepped
}
