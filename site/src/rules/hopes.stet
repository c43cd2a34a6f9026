// What is asked of each keeper: two orders from buyers, and two wishes from the family.
import json { Json }
import ./batches { Batch }
import ./books { Lire, Sale }
import ./calendar { Year }
import ./family { Keeper }
import ./grading { Seal, Tenths }
import ./woods { Wood }

// An order or a wish is open in its own year and the two after it.
pub fn last_chance(from: Year) -> Year { from + 2 }

pub fn is_open(from: Year, now: Year) -> Bool { from <= now <= last_chance(from) }

// A buyer who asks for a wood wants bottles that have spent this long in it.
pub const time_in_wood: Tenths = 20

pub table Order | year: Year | buyer: Str              | bottles: Int | seal: Seal | wood: Wood? | bonus: Lire {
  inn           | 1903       | "The Two Mules inn"     | 70           | :red       | none        | 500
  bishop        | 1912       | "The bishop's cook"     | 30           | :red       | :cherry     | 800
  liner         | 1924       | "An ocean liner"        | 150          | :red       | none        | 1500
  tenor         | 1935       | "A famous tenor"        | 40           | :silver    | :acacia     | 1800
  hospital      | 1943       | "The field hospital"    | 300          | :kitchen   | none        | 1500
  film_star     | 1956       | "A film star in Rome"   | 50           | :gold      | none        | 3500
  hunters       | 1964       | "The hunters' guild"    | 40           | :gold      | :juniper    | 4000
  grocer        | 1974       | "A New York grocer"     | 200          | :silver    | none        | 8000
  chef          | 1986       | "A chef in Kyoto"       | 50           | :heirloom  | none        | 9000
  president     | 1995       | "The president's table" | 90           | :heirloom  | :cherry     | 15_000
}

pub fn Order.accepts(self, batch: Batch) -> Bool {
  if @wood is some(wood) and grading.years_in(batch.contents, wood) < time_in_wood { return false }
  batch.tasting.score() >= @seal.from
}

pub fn Order.bottles_among(self, sales: [Sale]) -> Int {
  sales.sum(sale => if @accepts(sale.batch) { sale.bottles } else { 0 })
}

// The bottles have to be sold in a single year, but may come from any batches.
pub fn Order.is_filled_by(self, sales: [Sale]) -> Bool { @bottles_among(sales) >= @bottles }

pub table Wish | year: Year | title: Str                 | cost: Lire | memory: Str {
  roof         | 1907       | "A roof that doesn't leak" | 800        | "The children slept dry."
  parcels      | 1916       | "Parcels for the front"    | 1000       | "Tullio came home, thin but whole."
  wedding      | 1927       | "A wedding for Ada"        | 2000       | "The whole valley danced at Ada's wedding."
  farm         | 1932       | "Saving a brother's farm"  | 3000       | "Beppe kept his fields."
  hiding       | 1944       | "Hiding the Finzi family"  | 3000       | "Four people lived a winter behind the casks."
  university   | 1951       | "University for Nives"     | 5000       | "Nives became the valley's first woman doctor."
  seaside      | 1967       | "A cottage by the sea"     | 9000       | "Marisa grew old within sight of the sea."
  surgeon      | 1977       | "A surgeon for Lucia"      | 11_000     | "Lucia lived to spoil her grandchildren."
  violin       | 1989       | "A Cremona violin for Teo" | 18_000     | "Teo played at La Scala."
  vineyard     | 1998       | "Buying the old vines"     | 32_000     | "The family picked its own grapes at last."
}

pub Wish is Json

pub type Hope = order(Order) | wish(Wish)

pub fn Hope.year(self) -> Year {
  match self {
    :order(order) => order.year
    :wish(wish) => wish.year
  }
}

pub fn hopes_for(keeper: Keeper) -> List<Hope> {
  all = Order.all.map(order => Hope.order(order)) + Wish.all.map(wish => Hope.wish(wish))
  all.filter(hope => keeper.keeps(hope.year())).sorted_by(hope => hope.year())
}

expect hopes_for(:tullio).map(hope => hope.year()) == [1924, 1927, 1932, 1935]

test "each keeper has two orders and two wishes, and time to meet them" {
  for keeper in Keeper.all {
    theirs = hopes_for(keeper)
    expect theirs.size == 4 and theirs.count(hope => hope is :order(_)) == 2
    expect theirs.all(hope => keeper.keeps(last_chance(hope.year())))
  }
}
