import ./hopes { Order, Wish }
import ./players

const usual = season.founders_plan

fn house_in(year: Int, seed: Int) -> House {
  var house = House(seed)
  while house.year() < year { _ = house.play(:work(usual, 1)) }
  house
}

test "a lull ends at an order, a wish, hail or a handover" {
  expect quiet_years(house_in(1901, 2), usual) == 2
  expect quiet_years(house_in(1906, 2), usual) == 1
  expect quiet_years(house_in(1901, 12), usual) == 1
  expect quiet_years(house_in(1920, 2), usual) == 1
}

test "a lull ends before a year that would close in debt" {
  expect quiet_years(House(2), Plan { ..usual, bottles: 0 }) == 1
}

test "a lull ends when the oldest cask loses its seal" {
  var house = house_in(1907, 2)
  expect house.play(:grant(:roof))
  expect quiet_years(house, usual) == 5

  greedy = Plan { ..usual, bottles: 100 }
  expect house.play(:work(greedy, quiet_years(house, greedy)))
  expect house.entries.last()?.oldest.seal() == :red
  expect house.stock.taste_oldest().seal() == :kitchen
}

type StartYear = Int where 1901 <= it <= 2000

test "Work on is the plan and then its routine, and skips no year that needed the keeper" (
  seed: u8,
  year: StartYear,
  plan: Plan,
) {
  var start = House(seed)
  for move in players.careful_moves(seed, year) + [:take_keys] { _ = start.play(move) }
  if start.stage is :ruined { return }

  years = quiet_years(start, plan)
  var at_once = copy start, stepped = copy start
  expect at_once.play(:work(plan, years)) and stepped.play(:work(plan, 1))
  for _ in 1..years {
    now = stepped.year()
    expect stepped.weather() != :hail
    expect Order.all.all(it => not (it.year <= now <= it.year + 2) or stepped.has_filled(it))
    expect Wish.all.all(it => not (it.year <= now <= it.year + 2) or stepped.granted.has(it))
    expect stepped.stock.taste_oldest().seal() == start.stock.taste_oldest().seal()
    expect stepped.play(
      :work(Plan { bottles: plan.bottles, grapes: plan.grapes, lay_down: plan.lay_down }, 1)
    )
    expect stepped.purse >= 0
  }

  expect at_once == stepped
}
