// A quantity of vinegar, wherever it is: in a cask, in bottles, or gone into the air.
import ./shares { Amount, apportion, is_fair }
import ./woods { Wood }

pub type Ml = Amount

// Harvests are numbered from 0, which is the first that the house ever bought.
pub type Harvest = Size

const wood_count = Wood.all.size

type Seasoning = [Amount; wood_count]

pub type Vinegar {
  // The milliliters of each harvest. It has none of those past the end of the list.
  pub readonly harvests: List<Ml> = [],
  // The years that it has spent in each wood, added up over its milliliters.
  seasoning: Seasoning = [0; wood_count],
}

pub fn Vinegar.new() -> Vinegar { Vinegar {} }

// Cooked grape juice, which is all of one harvest and has touched no wood.
pub fn must(harvest: Harvest, volume: Ml) -> Vinegar {
  claim result.harvests.sum() == volume and is_must(result, harvest)

  var harvests = List<Ml>.filled(harvest, 0)
  harvests.push(volume)
  Vinegar { harvests }
}

pub spec fn is_must(juice: Vinegar, harvest: Int) -> Bool {
  (every other: Harvest {
    juice.ml_of(other) == if other == harvest { juice.harvests.sum() } else { 0 }
  }) and every wood: Wood { juice.ml_years_in(wood) == 0 }
}

pub fn Vinegar.volume(self) -> Ml { @harvests.sum() }

pub fn Vinegar.ml_of(self, harvest: Harvest) -> Ml { @harvests.get(harvest) else 0 }

pub fn Vinegar.ml_years_in(self, wood: Wood) -> Amount { @seasoning[Int(wood)] }

// Takes out `wanted` milliliters. This is the only way that vinegar leaves anything.
pub fn Vinegar.draw(edit self, wanted: Ml) -> Vinegar {
  require wanted <= @volume()
  claim result.harvests.sum() == wanted
  claim is_blend(old self, self, result)
  claim is_sample(result, old self)

  whole = @volume()
  var drawn = Vinegar { harvests: apportion(wanted, @harvests) }
  for harvest, share in drawn.harvests { @harvests[harvest] -= share }
  if whole > 0 {
    drawn.seasoning = take_fraction(edit @seasoning, wanted, whole)
  }

  drawn
}

fn take_fraction(edit seasoning: Seasoning, wanted: Ml, whole: Ml) -> Seasoning {
  var taken: Seasoning = [0; wood_count]
  for wood in 0..seasoning.size {
    taken[wood] = seasoning[wood] * wanted / whole
    seasoning[wood] -= taken[wood]
  }

  taken
}

// Whether `part` has every harvest in the proportion that `source` does, to within a milliliter,
// and the years in every wood too, to within one milliliter's year.
pub spec fn is_sample(part: Vinegar, source: Vinegar) -> Bool {
  (taken, whole) = (part.harvests.sum(), source.harvests.sum())
  (every harvest: Harvest {
    is_fair(part.ml_of(harvest), taken, source.ml_of(harvest), whole)
  })
    and every wood: Wood {
      is_fair(part.ml_years_in(wood), taken, source.ml_years_in(wood), whole)
    }
}

// Whether `whole` has exactly what the two parts have between them, of each harvest and each wood.
pub spec fn is_blend(whole: Vinegar, one: Vinegar, other: Vinegar) -> Bool {
  harvests_add_up(whole, one, other) and every wood: Wood {
    whole.ml_years_in(wood) == one.ml_years_in(wood) + other.ml_years_in(wood)
  }
}

pub spec fn harvests_add_up(whole: Vinegar, one: Vinegar, other: Vinegar) -> Bool {
  whole.harvests.sum() == one.harvests.sum() + other.harvests.sum() and every harvest: Harvest {
    whole.ml_of(harvest) == one.ml_of(harvest) + other.ml_of(harvest)
  }
}

pub fn Vinegar.mix_in(edit self, other: Vinegar) {
  claim is_blend(self, old self, other)

  for harvest, ml in other.harvests {
    invariant harvest <= @harvests.size

    if harvest < @harvests.size { @harvests[harvest] += ml } else { @harvests.push(ml) }
  }

  for wood, ml_years in other.seasoning { @seasoning[wood] += ml_years }
}

pub fn Vinegar.spend_year_in(edit self, wood: Wood) {
  claim @harvests == old @harvests
  claim every other: Wood {
    @ml_years_in(other) == old @ml_years_in(other) + if other == wood { @harvests.sum() } else { 0 }
  }

  @seasoning[Int(wood)] += @volume()
}
