import ./house { House }
import ./season { Bottles, Plan, Tap }

const usual = season.founders_plan

fn laying(lay_down: Bottles) -> Plan { Plan { ..usual, lay_down } }

fn after(plans: [Plan]) -> House {
  var house = House(4)
  for plan in plans { expect house.play(:work(plan, 1)) }
  house
}

fn lots_in(house: House) -> List<(Int, Int)> {
  house.rack.lots.map(lot => (lot.batch.year, Int(lot.bottles)))
}

// The bottles and the price of each of last year's sales.
fn last_sales(house: House) -> List<(Int, Int)> {
  house.entries[house.entries.size - 1].sales.map(sale => (Int(sale.bottles), sale.price()))
}

test "bottles that are laid down earn nothing yet, and change no cask" {
  (patient, hasty) = (after([laying(20)]), after([usual]))
  expect last_sales(patient) == [(25, 20)] and (patient.purse, hasty.purse) == (552, 952)
  expect lots_in(patient) == [(1901, 20)] and patient.rack.lots[0].batch.tasting.score() == 556
  expect patient.stock == hasty.stock and patient.habit == laying(20)
  expect hasty.rack.lots.is_empty()
}

test "no more are laid down than fit, and the rest are sold" {
  house = after([laying(25), laying(25), laying(25)])
  expect lots_in(house) == [(1901, 25), (1902, 25), (1903, 10)]
  expect last_sales(house) == [(35, 20)] and house.purse == 400
  expect house.outcome_of(house.habit).rack == house.rack and house.habit.lay_down == 25
}

test "no more are laid down than the oldest cask gives, and never a younger cask's" {
  tapping = Plan { ..laying(20), tap: Tap { at: 1, bottles: 30 } }
  few = after([Plan { ..tapping, bottles: 5 }])
  expect lots_in(few) == [(1901, 5)] and last_sales(few) == [(30, 6)]

  nothing = after([Plan { ..tapping, bottles: 0 }])
  expect lots_in(nothing).is_empty() and last_sales(nothing) == [(30, 6)]
}

test "a bottle that's being laid down counts toward no order" {
  short = after([usual, usual, Plan { ..laying(1), bottles: 70 }])
  expect not short.has_filled(:inn) and short.purse == 2005

  enough = after([usual, usual, Plan { ..usual, bottles: 70 }])
  expect enough.has_filled(:inn) and enough.purse == 2525
}
