// Bottles that have been laid down to be sold later. Nothing ages or evaporates in glass.
import ./batches { Batch }
import ./books { Lire, Sale }
import ./calendar { Year }
import ./rack_spec { given_by, given_of, is_traded, racked_of, sold_of, total_racked }
import ./season { Bottles, Plan }

// The rack begins as one bay, and more can be added.
pub const bay_places = 60
pub const bay_price: Lire = 600
pub const most_places = 300

// What's left of one year's laying down. It keeps the whole batch, so selling never rounds it.
pub data Lot { batch: Batch, bottles: Size }

// A plan that asks for more than a lot has gets what there is.
pub fn Lot.sold_by(self, plan: Plan) -> Size {
  min(plan.from_rack.get(@batch.year) else 0, @bottles)
}

pub type Rack {
  pub readonly room: Size = bay_places,
  // The oldest comes first.
  pub readonly lots: List<Lot> = [],
}
  // The rack never holds more than its room.
  claim @lots.sum(lot => lot.bottles) <= @room
  claim 60 <= @room <= 300

pub fn Rack.new() -> Rack { Rack {} }

pub fn Rack.bottles(self) -> Size { @lots.sum(lot => lot.bottles) }

pub fn Rack.bottles_of(self, batch: Batch) -> Size {
  @lots.sum(lot => if lot.batch == batch { lot.bottles } else { 0 })
}

pub fn Rack.free_places(self) -> Size { @room - @bottles() }

// The same plan, but selling every bottle that's in the rack.
pub fn Rack.selling_all(self, plan: Plan) -> Plan {
  Plan { ..plan, from_rack: Map.of(@lots, lot => (lot.batch.year, Bottles(lot.bottles))) }
}

pub fn Rack.can_grow(self) -> Bool { @room + bay_places <= most_places }

pub fn Rack.add_bay(edit self) {
  proved require @can_grow()

  @room += bay_places
}

pub data Trade { laid_down: Size, sales: List<Sale> }

// Sells from the rack, lays down what then fits, and sells the rest of the year's batches. The
// oldest cask gave `from_oldest` bottles, which are the first batch if there are any.
pub fn Rack.trade(edit self, plan: Plan, drawn: [Batch], from_oldest: Size, year: Year) -> Trade {
  proved require from_oldest == 0
    or (drawn.size > 0 and drawn[0].contents.harvests.sum() / 100 == from_oldest)
  claim is_traded(old self, plan, from_oldest, drawn, result, self)
  claim every sale in result.sales { sale.year == year }

  from_rack = @sell(plan, year)
  laid_down = min(min(plan.lay_down, from_oldest), @free_places())
  if laid_down > 0 { @lots.push(Lot { batch: drawn[0], bottles: laid_down }) }
  Trade { laid_down, sales: books.sell_fresh(drawn, laid_down, year) + from_rack }
}

fn Rack.sell(edit self, plan: Plan, year: Year) -> List<Sale> {
  claim every batch: Batch {
    sold_of(result, batch) == given_of(old @lots, plan, batch)
      and racked_of(@lots, batch) == racked_of(old @lots, batch) - sold_of(result, batch)
  }

  claim total_racked(@lots) == total_racked(old @lots) - (old @lots).sum(lot => given_by(lot, plan))
  claim @room == old @room and every sale in result { sale.year == year }

  var kept = List<Lot>(), sales = List<Sale>()
  for lot in @lots {
    sold = lot.sold_by(plan)
    if sold > 0 { sales.push(Sale { year, batch: lot.batch, bottles: sold }) }
    if sold < lot.bottles { kept.push(Lot { ..lot, bottles: lot.bottles - sold }) }
  }

  @lots = kept
  sales
}
