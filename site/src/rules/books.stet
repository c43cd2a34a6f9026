// One year's page in the family's account book.
import ./batches { Batch }
import ./calendar { Year }
import ./grading { Seal, Tasting }
import ./hopes { Order }
import ./rack_spec { drawn_of, laid_of, sold_of }
import ./vinegar { Ml }

pub type Lire = Int

pub const interest_percent = 8

// Some of a batch's bottles, and the year in which they were sold.
pub data Sale { year: Year, batch: Batch, bottles: Size }

// Sells a year's batches, but for the bottles of the first that were laid down.
pub fn sell_fresh(drawn: [Batch], laid_down: Size, year: Year) -> List<Sale> {
  proved require laid_down == 0
    or (drawn.size > 0 and laid_down <= drawn[0].contents.harvests.sum() / 100)
  claim every batch: Batch {
    sold_of(result, batch) == drawn_of(drawn, batch) - laid_of(drawn, laid_down, batch)
  }

  claim every sale in result { sale.year == year }

  var sales = List<Sale>()
  for i, batch in drawn {
    bottles = batch.bottles() - if i == 0 { laid_down } else { 0 }
    if bottles > 0 { sales.push(Sale { year, batch, bottles }) }
  }

  sales
}

pub fn bottle_price(seal: Seal, year: Year) -> Lire {
  seal.price * calendar.era_of(year).prices / 100
}

pub fn Sale.price(self) -> Lire { bottle_price(@batch.tasting.seal(), @year) }

pub fn Sale.takings(self) -> Lire {
  claim result == owed_for(self)

  @bottles * @price()
}

// Each bottle earns the price, in the year of its sale, for the best seal that its points reach.
spec fn owed_for(sale: Sale) -> Int {
  tasting = sale.batch.tasting
  points = tasting.age_points + tasting.grape_points + tasting.wood_points
  best = Seal.all.filter(seal => points >= seal.from).last() else Seal.plain
  sale.bottles * (best.price * calendar.era_of(sale.year).prices / 100)
}

pub data Entry {
  year: Year,
  batches: List<Batch>,
  laid_down: Size,
  sales: List<Sale>,
  filled: List<Order>,
  must: Ml,
  evaporated: Ml,
  grapes: Lire,
  household: Lire,
  interest: Lire,
  // How the oldest cask tasted before the year's work.
  oldest: Tasting,
}

pub fn Entry.bottles_sold(self) -> Int { @sales.sum(sale => sale.bottles) }

pub fn Entry.balance(self) -> Lire {
  claim result == balance_of(self)

  income = @sales.sum(sale => sale.takings()) + @filled.sum(order => order.bonus)
  income - @grapes - @household - @interest
}

pub spec fn balance_of(entry: Entry) -> Int {
  entry.sales.sum(owed_for)
    + entry.filled.sum(order => order.bonus)
    - (entry.grapes + entry.household + entry.interest)
}

pub fn interest_on(purse: Lire) -> Lire { max(-purse, 0) * interest_percent / 100 }

expect [500, 0, -250].map(interest_on) == [0, 0, 20]
