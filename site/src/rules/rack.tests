import ./house { House }
import ./houses { StartYear, after, first_house, first_seed, laying, usual }
import ./players
import ./season { Bottles, Plan, Tap }

fn lots_in(house: House) -> List<(Int, Int)> {
  house.rack.lots.map(lot => (lot.batch.year, Int(lot.bottles)))
}

// The bottles and the price of each of last year's sales.
fn last_sales(house: House) -> List<(Int, Int)> {
  house.entries[house.entries.size - 1].sales.map(sale => (Int(sale.bottles), sale.price()))
}

test "bottles that are laid down earn nothing yet, and change no cask" {
  (patient, hasty) = (after([laying(20)]), after([usual]))
  expect last_sales(patient) == [(25, 20)] and (patient.purse, hasty.purse) == (552, 952)
  expect lots_in(patient) == [(1901, 20)] and patient.rack.lots[0].batch.tasting.score() == 556
  expect patient.stock == hasty.stock and patient.habit == laying(20)
  expect hasty.rack.lots.is_empty()
}

test "no more are laid down than fit, and the rest are sold" {
  house = after([laying(25), laying(25), laying(25)])
  expect lots_in(house) == [(1901, 25), (1902, 25), (1903, 10)]
  expect last_sales(house) == [(35, 20)] and house.purse == 400
  expect house.outcome_of(house.habit).rack == house.rack and house.habit.lay_down == 25
}

test "no more are laid down than the oldest cask gives, and never a younger cask's" {
  tapping = Plan { ..laying(20), tap: Tap { at: 1, bottles: 30 } }
  few = after([Plan { ..tapping, bottles: 5 }])
  expect lots_in(few) == [(1901, 5)] and last_sales(few) == [(30, 6)]

  nothing = after([Plan { ..tapping, bottles: 0 }])
  expect lots_in(nothing).is_empty() and last_sales(nothing) == [(30, 6)]
}

test "a bottle that's being laid down counts toward no order" {
  short = after([usual, usual, Plan { ..laying(1), bottles: 70 }])
  expect not short.has_filled(:inn) and short.purse == 2005

  enough = after([usual, usual, Plan { ..usual, bottles: 70 }])
  expect enough.has_filled(:inn) and enough.purse == 2525
}

test "fresh and racked bottles fill an order together, and the sale isn't repeated" {
  house = after([laying(20), laying(20), usual.selling(1901, 20).selling(1902, 5)])
  expect house.has_filled(:inn) and house.purse == 1800 and lots_in(house) == [(1902, 15)]
  expect house.stock.taste_oldest().score() == 557 and house.habit == usual
}

test "this year's sales from the rack make room for this year's lot" {
  house = after([laying(25), laying(25), laying(25).selling(1901, 5)])
  expect lots_in(house) == [(1901, 20), (1902, 25), (1903, 15)] and house.purse == 400
}

test "a lot sells no more than it has, and not in the year that it's laid down" {
  house = after([laying(20), laying(7).selling(1900, 3).selling(1901, 1000).selling(1902, 7)])
  expect last_sales(house) == [(38, 20), (20, 20)] and lots_in(house) == [(1902, 7)]
}

test "the heir inherits a lot as it was bottled, and sells it at the price of the day" {
  var house = after([laying(20)] + List.filled(19, usual))
  expect (house.purse, house.legacies[0].bottles) == (6860, 880)
  expect house.play(:take_keys) and house.play(:work(usual.selling(1901, 19), 1))
  expect last_sales(house) == [(45, 23), (19, 23)] and house.purse == 7494
  expect house.rack.lots == [Lot { batch: after([usual]).entries[0].batches[0], bottles: 1 }]
}

type Few = Int where 0 <= it <= 120
type Ago = Int where 0 <= it <= 4
type Step = year(draw: Few, tap: Few, lay_down: Few, sell: List<(Ago, Few)>) | room

// The model keeps a batch for each single bottle. It takes a year's batches from the same plan
// without the rack, and is written from the rules in README.md.
test "the rack agrees with a plain pile of bottles" (start: StartYear, steps: List<Step>) {
  var house = first_house(), pile = List<Batch>(), room = 60
  for move in players.careful_moves(first_seed, start) { expect house.play(move) }
  for step in steps {
    _ = house.play(:take_keys)
    if house.stage is not :working { return }

    (before, now) = (copy house, house.year())
    match step {
      :room => {
        is_bought = before.purse >= 600 and room < 300
        expect house.play(:add_room) == is_bought
        if is_bought { room += 60 }
        expect house.purse == before.purse - if is_bought { 600 } else { 0 }
      }
      :year(draw, tap, lay_down, sell) => {
        plain = Plan { bottles: draw, grapes: :hillside, tap: Tap { at: 2, bottles: tap } }
        asked = sell.map(((ago, bottles)) => (now - ago, Bottles(bottles)))
        plan = Plan { ..plain, lay_down, from_rack: Map.of_pairs(asked) }
        expect house.play(:work(plan, 1))

        var sold = List<Batch>()
        for year, bottles in plan.from_rack {
          for _ in 0..bottles {
            sold.push(pile.remove(pile.find_where(it => it.year == year) else break))
          }
        }

        without = before.outcome_of(plain)
        untapped = before.outcome_of(Plan { ..plain, tap: none }).entry.batches
        var laid = 0
        for i, batch in without.entry.batches {
          for _ in 0..batch.contents.volume() / 100 {
            if i < untapped.size and laid < lay_down and pile.size < room {
              pile.push(batch)
              laid += 1
            } else {
              sold.push(batch)
            }
          }
        }

        filled = before.open_orders().filter(it => sold.count(one => it.accepts(one)) >= it.bottles)
        takings = sold.sum(it => it.tasting.seal().price * calendar.era_of(now).prices / 100)
        costs = without.entry.grapes + without.entry.household + without.entry.interest
        expect house.purse == before.purse + takings + filled.sum(it => it.bonus) - costs
        expect house.entries.last()?.filled == filled and house.stock == without.stock
      }
    }

    expect house.rack.room == room and house.rack.lots.all(lot => lot.bottles > 0)
    expect house.rack.lots.flat_map(lot => List.filled(lot.bottles, lot.batch)) == pile
  }
}
