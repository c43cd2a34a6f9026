import ./houses { after, first_house, first_seed, usual }
import ./players
import ./season { Bottles, Tap }

fn plan_of(bottles: Bottles, lay_down: Bottles) -> Plan { Plan { ..usual, bottles, lay_down } }

// The year and the bottles of each lot that's offered for the inn's order.
fn offered(house: House, plan: Plan) -> List<(Int, Int)> {
  offer = offer_for(house, plan, :inn) else return []
  expect house.outcome_of(offer.plan).entry.filled == [Order.inn]
  offer.added.map(lot => (lot.batch.year, Int(lot.bottles)))
}

test "the offer is just the difference, and only if the rack has all of it" {
  house = after([plan_of(45, 20), plan_of(45, 20)])
  expect offered(house, usual) == [(1901, 20), (1902, 5)]
  expect offered(house, usual.selling(1901, 12)) == [(1901, 8), (1902, 5)]
  expect offered(house, plan_of(30, 0)) == [(1901, 20), (1902, 20)]
  expect offered(house, plan_of(29, 0)).is_empty()
  expect offered(house, plan_of(70, 1)) == [(1901, 1)]
  expect offer_for(house, plan_of(70, 0), :inn) is none
}

test "a newer lot goes first if its score is lower" {
  thinned = after([plan_of(69, 20), plan_of(69, 20)])
  expect thinned.rack.lots[1].batch.tasting.score() < thinned.rack.lots[0].batch.tasting.score()
  expect offered(thinned, usual) == [(1902, 20), (1901, 5)]
}

test "of two lots with the same score, the older goes first" {
  house = after([usual, plan_of(45, 20), plan_of(45, 20)])
  expect house.rack.lots.map(lot => lot.batch.tasting.score()) == [558, 558]
  expect offered(house, usual) == [(1902, 20), (1903, 5)]
}

test "a lot that the buyer wouldn't take isn't offered" {
  house = after([plan_of(100, 45), plan_of(100, 0), plan_of(100, 100), plan_of(100, 0)])
  expect house.rack.lots.map(lot => (lot.batch.year, Int(lot.bottles))) == [(1901, 45), (1903, 15)]

  // These have the bishop's seal, but have never been in cherry.
  expect house.rack.lots.all(lot => lot.batch.tasting.seal() == Order.bishop.seal)
  expect offer_for(house, usual, :bishop) is none
}

test "the offer allows for the fresh bottles that its own sales make room for" {
  house = after([plan_of(45, 25), plan_of(45, 25)])

  // The plan sells 35, but only 20 once all 25 fit.
  expect offered(house, plan_of(45, 25)) == [(1901, 25), (1902, 25)]
  expect offered(house, plan_of(45, 26)).is_empty()
}

test "making room costs nothing if the buyer wouldn't take the fresh bottles" {
  var house = first_house()
  expect house.play(:add_room) and house.play(:work(plan_of(100, 80), 1))
  expect house.play(:work(plan_of(100, 0), 2)) and house.stock.taste_oldest().seal() == :kitchen
  expect house.outcome_of(plan_of(60, 60)).entry.laid_down == 40
  expect offer_for(house, plan_of(60, 60), :inn)?.plan == plan_of(60, 60).selling(1901, 70)
}

type Few = Int where 0 <= it <= 60
type Lead = Int where 0 <= it <= 4

test "the offer is what adding one bottle at a time would come to" (
  order: Order,
  earlier: [(Few, Few); 4],
  draw: Few,
  lay_down: Few,
  tap: Few,
  sold: (Lead, Few),
) {
  var house = first_house()
  for move in players.careful_moves(first_seed, max(order.year - 4, 1901)) { _ = house.play(move) }
  for (more, laid) in earlier {
    _ = house.play(:take_keys)
    _ = house.play(:work(plan_of(laid + more, 10 + laid), 1))
  }

  plan = Plan {
    ..plan_of(draw, lay_down),
    tap: Tap { at: house.stock.cellar.foot() - 1, bottles: tap },
  }.selling(house.year() - sold.0, sold.1)

  var model = copy plan, added = 0
  while not order.is_filled_by(house.outcome_of(model).entry.sales) {
    spare = house.rack.lots.filter(lot => {
      order.accepts(lot.batch) and (model.from_rack.get(lot.batch.year) else 0) < lot.bottles
    })

    next = spare.min_by(lot => lot.batch.tasting.score() * 10_000 + lot.batch.year) else {
      expect offer_for(house, plan, order) is none
      return
    }

    model.from_rack.get_or_insert(next.batch.year, 0) += 1
    added += 1
  }

  offer = offer_for(house, plan, order)
  expect offer?.plan == if added > 0 { some(model) } else { none }
  expect (offer?.added.sum(lot => lot.bottles) else 0) == added
}
