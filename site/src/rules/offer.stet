// Making up an order from the rack.
import ./hopes { Order }
import ./house { House }
import ./rack { Lot }
import ./season { Plan }

// `plan` also sells the `added` bottles.
pub data Offer { added: List<Lot>, plan: Plan }

// The fewest bottles that make the plan fill the order: the lowest score first, and then the oldest
// lot. It's none if the plan fills it already, or if the rack can't make up all the difference.
pub fn offer_for(house: House, plan: Plan, order: Order) -> Offer? {
  entry = house.outcome_of(plan).entry
  var lacking = order.bottles - order.bottles_among(entry.sales)
  if lacking <= 0 { return none }

  // A fresh bottle that's sold only for want of room will be laid down once the rack has sold one.
  crowded_out = min(plan.lay_down, house.stock.oldest_draw(plan)) - entry.laid_down
  if crowded_out > 0 and order.accepts(entry.batches[0]) { lacking += crowded_out }

  suitable = house.rack.lots.filter(lot => order.accepts(lot.batch))
  var offer = Offer { added: [], plan }
  for lot in suitable.sorted_by(lot => (lot.batch.tasting.score(), lot.batch.year)) {
    planned = lot.sold_by(plan)
    bottles = min(lot.bottles - planned, lacking)
    if bottles == 0 { continue }
    offer.added.push(Lot { ..lot, bottles })
    offer.plan = offer.plan.selling(lot.batch.year, planned + bottles)
    lacking -= bottles
  }

  if lacking == 0 { offer } else { none }
}
