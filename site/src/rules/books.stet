// One year's page in the family's account book.
import ./calendar { Year }
import ./grading { Seal, Stars, Tasting, is_tasting_of }
import ./hopes { Order }
import ./season { bottle_ml }
import ./vinegar { Ml, Vinegar }

pub type Lire = Int

pub const interest_percent = 8

// A batch of bottles, as it was on the day that it was sold.
pub data Sale { year: Year, contents: Vinegar, tasting: Tasting }

pub fn sell(contents: Vinegar, stars: [Stars]) -> Sale {
  Sale { year: calendar.year_of(stars.size), contents, tasting: grading.taste(contents, stars) }
}

pub fn sell_all(batches: [Vinegar], stars: [Stars]) -> List<Sale> {
  // Every batch is sold as it was drawn, and graded by that alone.
  claim result.size == batches.size
  claim every i, batch in batches {
    if grading.taste(batch, stars) returns tasting {
      result[i].contents == batch and result[i].tasting == tasting
    }
  }

  claim are_sales_of(result, batches, stars)

  batches.map(batch => sell(batch, stars))
}

pub spec fn are_sales_of(sales: [Sale], batches: [Vinegar], stars: [Stars]) -> Bool {
  sales.size == batches.size and every i, sale in sales {
    sale.contents == batches[i]
      and sale.year == calendar.founding_year + stars.size
      and is_tasting_of(sale.tasting, sale.contents, stars)
  }
}

pub fn Sale.bottles(self) -> Int { @contents.volume() / bottle_ml }

pub fn bottle_price(seal: Seal, year: Year) -> Lire {
  seal.price * calendar.era_of(year).prices / 100
}

pub fn Sale.price(self) -> Lire { bottle_price(@tasting.seal(), @year) }

pub fn Sale.takings(self) -> Lire {
  claim result == owed_for(self)

  @bottles() * @price()
}

// Each whole bottle earns that year's price for the best seal that its points reach.
spec fn owed_for(sale: Sale) -> Int {
  points = sale.tasting.age_points + sale.tasting.grape_points + sale.tasting.wood_points
  best = Seal.all.filter(seal => points >= seal.from).last() else Seal.plain
  sale.contents.harvests.sum() / 100 * (best.price * calendar.era_of(sale.year).prices / 100)
}

pub data Entry {
  year: Year,
  sales: List<Sale>,
  filled: List<Order>,
  must: Ml,
  evaporated: Ml,
  grapes: Lire,
  household: Lire,
  interest: Lire,
  // How the oldest cask tasted before the year's work.
  oldest: Tasting,
}

pub fn Entry.bottles(self) -> Int { @sales.sum(sale => sale.bottles()) }

pub fn Entry.balance(self) -> Lire {
  claim result == balance_of(self)

  income = @sales.sum(sale => sale.takings()) + @filled.sum(order => order.bonus)
  income - @grapes - @household - @interest
}

pub spec fn balance_of(entry: Entry) -> Int {
  entry.sales.sum(owed_for)
    + entry.filled.sum(order => order.bonus)
    - (entry.grapes + entry.household + entry.interest)
}

pub fn interest_on(purse: Lire) -> Lire { max(-purse, 0) * interest_percent / 100 }

expect [500, 0, -250].map(interest_on) == [0, 0, 20]
