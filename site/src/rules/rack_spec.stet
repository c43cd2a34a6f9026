// Where a year's bottles have to go, for the claims in books, rack and house. None of this runs,
// and it shares no helper with the code that it describes.
import ./batches { Batch }
import ./books { Sale }
import ./rack { Lot, Rack, Trade }
import ./season { Plan }

// These three count the bottles that have just this batch's year, contents and grade.
pub spec fn drawn_of(batches: [Batch], batch: Batch) -> Int {
  batches.sum(it => if it == batch { it.contents.harvests.sum() / 100 } else { 0 })
}

pub spec fn sold_of(sales: [Sale], batch: Batch) -> Int {
  sales.sum(sale => if sale.batch == batch { sale.bottles } else { 0 })
}

pub spec fn racked_of(lots: [Lot], batch: Batch) -> Int {
  lots.sum(lot => if lot.batch == batch { lot.bottles } else { 0 })
}

pub spec fn total_racked(lots: [Lot]) -> Int { lots.sum(lot => lot.bottles) }

// A lot gives the bottles that the plan asks of it, or else all that it has.
pub spec fn given_by(lot: Lot, plan: Plan) -> Int {
  asked = plan.from_rack.get(lot.batch.year) else return 0
  if asked < lot.bottles { asked } else { lot.bottles }
}

pub spec fn given_of(lots: [Lot], plan: Plan, batch: Batch) -> Int {
  lots.sum(lot => if lot.batch == batch { given_by(lot, plan) } else { 0 })
}

// What's laid down is all from the year's first batch.
pub spec fn laid_of(drawn: [Batch], laid_down: Int, batch: Batch) -> Int {
  if drawn.size > 0 and drawn[0] == batch { laid_down } else { 0 }
}

// Whether the rack has sold what the plan asks, and then taken as many of the oldest cask's bottles
// as are asked for and fit. Every other bottle that was drawn is sold.
pub spec fn is_traded(
  before: Rack,
  plan: Plan,
  from_oldest: Int,
  drawn: [Batch],
  trade: Trade,
  after: Rack,
) -> Bool {
  free = before.room - total_racked(before.lots) + before.lots.sum(lot => given_by(lot, plan))
  after.room == before.room
    and trade.laid_down == min(min(plan.lay_down, from_oldest), free)
    and every batch: Batch {
      racked_of(after.lots, batch)
          == racked_of(before.lots, batch)
            - given_of(before.lots, plan, batch)
            + laid_of(drawn, trade.laid_down, batch)
        and sold_of(trade.sales, batch)
          == drawn_of(drawn, batch)
            + given_of(before.lots, plan, batch)
            - laid_of(drawn, trade.laid_down, batch)
    }
}
