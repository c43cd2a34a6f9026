// The weather, and what the vineyards ask for their grapes.
import json { Json }
import random
import ./calendar { Year }
import ./grading { Stars }

// `price` is in lire for the grapes that cook down to a liter of must, in a fair year.
pub table Vineyard | title: Str    | stars: Int | price: Int {
  plain            | "River plain" | 2          | 10
  hillside         | "Hillside"    | 3          | 22
  old_vines        | "Old vines"   | 4          | 42
}

pub Vineyard is Json

// `stars` is added to every vineyard's, and `prices` is a percentage of the usual ones.
pub table Weather | report: Str                     | stars: Int | prices: Int {
  hail            | "Hail ruined the crop."         | -2         | 140
  wet             | "It was a cold, wet summer."    | -1         | 110
  fair            | "It was a fair summer."         | 0          | 100
  golden          | "It was a long, golden summer." | 1          | 90
}

pub fn weather_in(year: Year, seed: Int) -> Weather {
  var rng = random.stream(seed, year)
  match rng.below(100) {
    0..=7 => :hail
    8..=27 => :wet
    28..=69 => :fair
    else => :golden
  }
}

pub fn Vineyard.stars_after(self, weather: Weather) -> Stars {
  (@stars + weather.stars).clamp(1, 5)
}

pub fn Vineyard.price_after(self, weather: Weather) -> Int { @price * weather.prices / 100 }

expect Weather.all.map(weather => Vineyard.plain.stars_after(weather)) == [1, 1, 2, 3]
expect Weather.all.map(weather => Vineyard.old_vines.price_after(weather)) == [58, 46, 42, 37]
