// How buyers judge vinegar. Nothing here is told which cask it came from.
import ./vinegar { Harvest, Ml, Vinegar }
import ./woods { Wood }

pub type Stars = Int where 1 <= it <= 5

// Points, years and stars are all averaged to tenths, and rounded down.
pub type Tenths = Int

pub const most_age_points = 600
pub const most_grape_points = 200
pub const most_wood_points = 200
pub const most_points_per_wood = 40

// `from` is the least score that earns the seal, and `price` is a bottle's in an ordinary year.
pub table Seal | title: Str    | from: Tenths | price: Int {
  plain        | "Pickling"    | 0            | 2
  kitchen      | "Kitchen"     | 300          | 6
  red          | "Red seal"    | 500          | 20
  silver       | "Silver seal" | 650          | 40
  gold         | "Gold seal"   | 780          | 72
  heirloom     | "Heirloom"    | 900          | 170
}

pub fn seal_for(score: Tenths) -> Seal {
  claim result is :plain or score >= result.from
  claim every seal: Seal {
    if score >= seal.from { result.price >= seal.price }
  }

  Seal.all.last_where(seal => score >= seal.from) else :plain
}

pub data Tasting {
  age: Tenths = 0,
  stars: Tenths = 0,
  age_points: Tenths = 0,
  grape_points: Tenths = 0,
  wood_points: Tenths = 0,
}

pub fn Tasting.score(self) -> Tenths { @age_points + @grape_points + @wood_points }

pub fn Tasting.seal(self) -> Seal { seal_for(@score()) }

// `stars` rates the grapes of every harvest so far, the last of which is now a year old.
pub fn taste(sample: Vinegar, stars: [Stars]) -> Tasting {
  claim is_tasting_of(result, sample, stars)

  // No blend scores less than nothing, or more than a hundred.
  claim 0 <= result.age_points + result.grape_points + result.wood_points <= 1000

  // A blend never passes for older than the oldest harvest that's really in it.
  claim every years: Size {
    if has_nothing_older(sample, stars.size, years) { result.age <= years * 10 }
  }

  volume = sample.volume()
  if volume == 0 { return Tasting {} }

  var ml_years = 0, ml_stars = 0
  for harvest, ml in sample.harvests {
    invariant ml_years == age_sum(sample.harvests, harvest, stars.size) and ml_years >= 0
    invariant ml_stars == stars_sum(sample.harvests, harvest, stars)
    invariant 0 <= ml_stars <= 5 * sample.harvests[..harvest].sum()
    invariant every years: Size {
      if has_nothing_older(sample, stars.size, years) {
        ml_years <= years * sample.harvests[..harvest].sum()
      }
    }

    ml_years += ml * (stars.size - harvest)
    ml_stars += ml * stars[harvest]
  }

  age = ml_years * 10 / volume
  Tasting {
    age,
    stars: ml_stars * 10 / volume,
    age_points: age_points(age),
    grape_points: ml_stars * most_grape_points / (5 * volume),
    wood_points: min(Wood.all.sum(wood => points_from(sample, wood)), most_wood_points),
  }
}

// Each of the first twenty years is worth two points, and each of the next twenty is worth one.
fn age_points(age: Tenths) -> Tenths { min(age + min(age, 200), most_age_points) }

pub fn years_in(sample: Vinegar, wood: Wood) -> Tenths {
  volume = sample.volume()
  if volume == 0 { 0 } else { sample.ml_years_in(wood) * 10 / volume }
}

// One wood can only add so much, so the best vinegar has passed through many.
pub fn points_from(sample: Vinegar, wood: Wood) -> Tenths {
  claim result == wood_grade(sample, wood) and result >= 0

  min(years_in(sample, wood) * wood.strength / 10, most_points_per_wood)
}

// The grade as "How to play" describes it. It shares no helper or limit with the code above.
pub spec fn is_tasting_of(tasting: Tasting, sample: Vinegar, stars: [Stars]) -> Bool {
  volume = sample.harvests.sum()
  if volume == 0 { return tasting == Tasting {} }

  ml_stars = stars_sum(sample.harvests, sample.harvests.size, stars)
  tasting.age == age_sum(sample.harvests, sample.harvests.size, stars.size) * 10 / volume
    and tasting.stars == ml_stars * 10 / volume
    and tasting.age_points == 2 * min(tasting.age, 200) + min(max(tasting.age - 200, 0), 200)
    and tasting.grape_points == ml_stars * 40 / volume
    and tasting.wood_points == min(Wood.all.sum(wood => wood_grade(sample, wood)), 200)
}

// The ages of all the milliliters in the first `count` harvests, and below, their stars.
spec fn age_sum(harvests: [Ml], count: Int, now: Int) -> Int {
  range_list(0, count).sum(harvest => (harvests.get(harvest) else 0) * (now - harvest))
}

spec fn stars_sum(harvests: [Ml], count: Int, stars: [Stars]) -> Int {
  range_list(0, count).sum(harvest => (harvests.get(harvest) else 0) * (stars.get(harvest) else 0))
}

spec fn wood_grade(sample: Vinegar, wood: Wood) -> Int {
  volume = sample.harvests.sum()
  if volume == 0 {
    0
  } else {
    min(sample.ml_years_in(wood) * 10 / volume * wood.strength / 10, 40)
  }
}

spec fn has_nothing_older(sample: Vinegar, now: Int, years: Int) -> Bool {
  every harvest, ml in sample.harvests { ml == 0 or now - harvest <= years }
}
