// Bottles that have been laid down to be sold later. Nothing ages or evaporates in glass.
import ./batches { Batch }
import ./books { Lire, Sale }
import ./calendar { Year }
import ./season { Plan }

// The rack begins as one bay, and more can be added.
pub const bay_places = 60
pub const bay_price: Lire = 600
pub const most_places = 300

// What's left of one year's laying down. It keeps the whole batch, so selling never rounds it.
pub data Lot { batch: Batch, bottles: Size }

// A plan that asks for more than a lot has gets what there is.
pub fn Lot.sold_by(self, plan: Plan) -> Size {
  min(plan.from_rack.get(@batch.year) else 0, @bottles)
}

pub type Rack {
  pub readonly room: Size = bay_places,
  // The oldest comes first.
  pub readonly lots: List<Lot> = [],
}
  // The rack never holds more than its room.
  claim @lots.sum(lot => lot.bottles) <= @room
  claim 60 <= @room <= 300

pub fn Rack.new() -> Rack { Rack {} }

pub fn Rack.bottles(self) -> Size { @lots.sum(lot => lot.bottles) }

pub fn Rack.bottles_of(self, batch: Batch) -> Size {
  @lots.sum(lot => if lot.batch == batch { lot.bottles } else { 0 })
}

pub fn Rack.free_places(self) -> Size { @room - @bottles() }

pub fn Rack.can_grow(self) -> Bool { @room + bay_places <= most_places }

pub fn Rack.add_bay(edit self) {
  proved require @can_grow()

  @room += bay_places
}

pub fn Rack.lay_down(edit self, lot: Lot) {
  proved require lot.bottles <= @free_places()

  @lots.push(lot)
}

pub fn Rack.sell(edit self, plan: Plan, year: Year) -> List<Sale> {
  var kept = List<Lot>(), sales = List<Sale>()
  for lot in @lots {
    sold = lot.sold_by(plan)
    if sold > 0 { sales.push(Sale { year, batch: lot.batch, bottles: sold }) }
    if sold < lot.bottles { kept.push(Lot { ..lot, bottles: lot.bottles - sold }) }
  }

  @lots = kept
  sales
}
