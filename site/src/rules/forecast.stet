// Where a plan leads. A forecast works the real cellar, but doesn't know the weather to come.
import ./grading { Tenths }
import ./grapes { Weather }
import ./season { Plan, Stock }

pub const years_ahead = 40

// The oldest cask's score now and in each year ahead, given this year's plan and one for the rest.
pub fn scores(stock: Stock, weather: Weather, first: Plan, then: Plan) -> List<Tenths> {
  var future = copy stock, found: List<Tenths> = [stock.taste_oldest().score()]
  for year in 0..years_ahead {
    _ = if year == 0 {
      future.work_year(first, weather)
    } else {
      future.work_year(then.routine(), :fair)
    }

    found.push(future.taste_oldest().score())
  }

  found
}

// How many years it is until the oldest cask first has another seal.
pub fn years_to_new_seal(ahead: [Tenths]) -> Size? {
  ahead.find_where(score => grading.seal_for(score) != grading.seal_for(ahead[0]))
}

expect years_to_new_seal([510, 500, 499, 510]) == 2
expect years_to_new_seal([510, 649]) is none
