import ./grading { Tasting }
import ./vinegar

// A sale of a whole batch with this score, which has spent `time` in the wood on average.
fn sale(bottles: Size, score: Tenths, wood: Wood, time: Tenths) -> Sale {
  var contents = vinegar.must(0, bottles * 10)
  for _ in 0..time { contents.spend_year_in(wood) }
  contents.mix_in(vinegar.must(1, bottles * 90))
  tasting = Tasting { age_points: score }
  Sale { year: 1901, batch: Batch { year: 1901, number: 0, contents, tasting }, bottles }
}

// These are written out again, since a saved game may have only just met or missed any of them.
const terms: List<(Order, Year, Size, Tenths, Wood?)> = [
  (:inn, 1903, 70, 500, none),
  (:bishop, 1912, 30, 500, :cherry),
  (:liner, 1924, 150, 500, none),
  (:tenor, 1935, 40, 650, :acacia),
  (:hospital, 1943, 300, 300, none),
  (:film_star, 1956, 50, 780, none),
  (:hunters, 1964, 40, 780, :juniper),
  (:grocer, 1974, 200, 650, none),
  (:chef, 1986, 50, 900, none),
  (:president, 1995, 90, 900, :cherry),
]

test "each order is filled by just what it asks for, and by nothing less" {
  expect terms.size == Order.all.size
  for row in terms {
    (order, year, bottles, score, asked) = row
    wood = asked else :oak
    expect order.year == year
    expect order.is_filled_by([sale(bottles, score, wood, 20)])
    expect order.is_filled_by([sale(1, score, wood, 20), sale(bottles - 1, score, wood, 20)])
    expect not order.is_filled_by([sale(bottles - 1, score, wood, 20)])
    expect not order.is_filled_by([sale(bottles, score - 1, wood, 20)])
    expect order.is_filled_by([sale(bottles, score, wood, 19)]) == (asked is none)
  }
}

expect Wish.all.map(wish => wish.year)
  == [1907, 1916, 1927, 1932, 1944, 1951, 1967, 1977, 1989, 1998]
