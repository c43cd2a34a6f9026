// A quantity of vinegar, wherever it is: in a cask, in bottles, or gone into the air.
import ./shares { Amount, apportion, is_fair }
import ./woods { Wood }

pub type Ml = Amount

// Harvests are numbered from 0, which is the first that the house ever bought.
pub type Harvest = Size

const wood_count = Wood.all.size

type Seasoning = [Amount; wood_count]

pub type Vinegar {
  // The milliliters of each harvest. It has none of those past the end of the list.
  pub readonly harvests: List<Ml> = [],
  // The years that it has spent in each wood, added up over its milliliters.
  seasoning: Seasoning = [0; wood_count],
}

pub fn Vinegar.new() -> Vinegar { Vinegar {} }

// Cooked grape juice, which is all of one harvest and has touched no wood.
pub fn must(harvest: Harvest, volume: Ml) -> Vinegar {
  claim result.volume() == volume
  claim every other: Harvest {
    result.ml_of(other) == if other == harvest { volume } else { 0 }
  }

  var harvests = List<Ml>.filled(harvest, 0)
  harvests.push(volume)
  Vinegar { harvests }
}

pub fn Vinegar.volume(self) -> Ml { @harvests.sum() }

pub fn Vinegar.ml_of(self, harvest: Harvest) -> Ml { @harvests.get(harvest) else 0 }

pub fn Vinegar.ml_years_in(self, wood: Wood) -> Amount { @seasoning[Int(wood)] }

// Takes out `wanted` milliliters. This is the only way that vinegar leaves anything.
pub fn Vinegar.draw(edit self, wanted: Ml) -> Vinegar {
  require wanted <= @volume()
  claim result.volume() == wanted and @volume() == old @volume() - wanted
  claim every harvest: Harvest {
    @ml_of(harvest) + result.ml_of(harvest) == old @ml_of(harvest)
  }

  claim is_sample(result, old self)

  whole = @volume()
  var drawn = Vinegar { harvests: apportion(wanted, @harvests) }
  for harvest, share in drawn.harvests { @harvests[harvest] -= share }
  if whole > 0 {
    drawn.seasoning = take_fraction(edit @seasoning, wanted, whole)
  }

  drawn
}

fn take_fraction(edit seasoning: Seasoning, wanted: Ml, whole: Ml) -> Seasoning {
  var taken: Seasoning = [0; wood_count]
  for wood in 0..seasoning.size {
    taken[wood] = seasoning[wood] * wanted / whole
    seasoning[wood] -= taken[wood]
  }

  taken
}

// Whether `part` has every harvest in the proportion that `source` does, to within a milliliter.
pub spec fn is_sample(part: Vinegar, source: Vinegar) -> Bool {
  every harvest: Harvest {
    is_fair(part.ml_of(harvest), part.harvests.sum(), source.ml_of(harvest), source.harvests.sum())
  }
}

pub fn Vinegar.mix_in(edit self, other: Vinegar) {
  claim @volume() == old @volume() + other.volume()
  claim every harvest: Harvest {
    @ml_of(harvest) == old @ml_of(harvest) + other.ml_of(harvest)
  }

  for harvest, ml in other.harvests {
    invariant harvest <= @harvests.size

    if harvest < @harvests.size { @harvests[harvest] += ml } else { @harvests.push(ml) }
  }

  for wood, ml_years in other.seasoning { @seasoning[wood] += ml_years }
}

pub fn Vinegar.spend_year_in(edit self, wood: Wood) {
  claim @harvests == old @harvests

  @seasoning[Int(wood)] += @volume()
}
