// One year's page in the family's account book.
import ./calendar { Year }
import ./grading { Seal, Stars, Tasting }
import ./hopes { Order }
import ./season { bottle_ml }
import ./vinegar { Ml, Vinegar }

pub type Lire = Int

pub const interest_percent = 8

// A batch of bottles, as it was on the day that it was sold.
pub data Sale { year: Year, contents: Vinegar, tasting: Tasting }

pub fn sell(contents: Vinegar, stars: [Stars]) -> Sale {
  Sale { year: calendar.year_of(stars.size), contents, tasting: grading.taste(contents, stars) }
}

pub fn sell_all(batches: [Vinegar], stars: [Stars]) -> List<Sale> {
  // Every batch is sold as it was drawn, and graded by that alone.
  claim result.size == batches.size
  claim every i, batch in batches {
    if grading.taste(batch, stars) returns tasting {
      result[i].contents == batch and result[i].tasting == tasting
    }
  }

  batches.map(batch => sell(batch, stars))
}

pub fn Sale.bottles(self) -> Int { @contents.volume() / bottle_ml }

pub fn bottle_price(seal: Seal, year: Year) -> Lire {
  seal.price * calendar.era_of(year).prices / 100
}

pub fn Sale.price(self) -> Lire { bottle_price(@tasting.seal(), @year) }

pub fn Sale.takings(self) -> Lire { @bottles() * @price() }

pub data Entry {
  year: Year,
  sales: List<Sale>,
  filled: List<Order>,
  must: Ml,
  evaporated: Ml,
  grapes: Lire,
  household: Lire,
  interest: Lire,
  // How the oldest cask tasted before the year's work.
  oldest: Tasting,
}

pub fn Entry.bottles(self) -> Int { @sales.sum(sale => sale.bottles()) }

pub fn Entry.balance(self) -> Lire {
  income = @sales.sum(sale => sale.takings()) + @filled.sum(order => order.bonus)
  income - @grapes - @household - @interest
}

pub fn interest_on(purse: Lire) -> Lire { max(-purse, 0) * interest_percent / 100 }

expect [500, 0, -250].map(interest_on) == [0, 0, 20]
