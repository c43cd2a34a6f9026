import ./vinegar { Harvest, Ml, Vinegar, harvests_add_up, is_blend, is_sample }
import ./woods { Wood }

pub const ml_per_liter = 1000

// The sizes that the cooper makes, in liters.
pub const sizes = [10, 15, 25, 40, 60, 80, 100]

pub type Liters = Int where 10 <= it <= 100

pub type Cask {
  pub readonly wood: Wood,
  pub readonly liters: Liters,
  pub readonly contents: Vinegar,
}
  // No cask exceeds its capacity.
  claim @contents.harvests.sum() <= @liters * 1000

pub fn Cask.new(wood: Wood, liters: Liters) -> Cask { Cask { wood, liters, contents: Vinegar() } }

pub fn Cask.capacity(self) -> Ml { @liters * ml_per_liter }

pub fn Cask.volume(self) -> Ml { @contents.volume() }

pub fn Cask.room(self) -> Ml { @capacity() - @volume() }

// The tap is a quarter of the way up, so that the cask can't be emptied. This is what is above it.
pub fn Cask.spare(self) -> Ml { max(@volume() - @capacity() / 4, 0) }

// Gives as much of `wanted` as is above the tap.
pub fn Cask.give(edit self, wanted: Ml) -> Vinegar {
  claim result.harvests.sum() == min(wanted, over_tap(old self))
  claim gave(old self, result, self)
  claim is_tap_respected(old self, self)

  @contents.draw(min(wanted, @spare()))
}

pub fn Cask.receive(edit self, poured: Vinegar) {
  proved require poured.harvests.sum() <= @room()
  claim received(old self, poured, self)

  @contents.mix_in(poured)
}

pub fn Cask.fits_in(self, liters: Liters) -> Bool { @volume() <= liters * ml_per_liter }

// A new cask with all of this one's vinegar, including what's under the tap.
pub fn Cask.poured_into(self, wood: Wood, liters: Liters) -> Cask {
  proved require @fits_in(liters)

  Cask { wood, liters, contents: @contents }
}

// Lets a year pass, and returns what evaporated.
pub fn Cask.rest(edit self) -> Vinegar {
  claim rested(old self, result, self)
  claim if ml_in(old self) > 0 { ml_in(self) > 0 }

  lost = @contents.draw(@volume() * @wood.loss / 100)
  @contents.spend_year_in(@wood)
  lost
}

// A cask's volume as the claims count it, with no limit on the sum.
pub spec fn ml_in(cask: Cask) -> Int { cask.contents.harvests.sum() }

pub spec fn room_in(cask: Cask) -> Int { cask.liters * 1000 - ml_in(cask) }

pub spec fn over_tap(cask: Cask) -> Int { max(ml_in(cask) - cask.liters * 250, 0) }

pub spec fn years_loss(cask: Cask) -> Int { ml_in(cask) * cask.wood.loss / 100 }

pub spec fn is_same_cask(before: Cask, after: Cask) -> Bool {
  after.wood == before.wood and after.liters == before.liters
}

// Whether the cask has gained exactly `moved`.
pub spec fn received(before: Cask, moved: Vinegar, after: Cask) -> Bool {
  is_same_cask(before, after) and is_blend(after.contents, before.contents, moved)
}

// Whether the cask has lost exactly `moved`, which took each harvest and each wood in proportion.
pub spec fn gave(before: Cask, moved: Vinegar, after: Cask) -> Bool {
  received(after, moved, before) and is_sample(moved, before.contents)
}

// Whether one year has passed: the air took the wood's share, and the rest has a year more in it.
pub spec fn rested(before: Cask, lost: Vinegar, after: Cask) -> Bool {
  is_same_cask(before, after)
    and lost.harvests.sum() == years_loss(before)
    and is_sample(lost, before.contents)
    and harvests_add_up(before.contents, after.contents, lost)
    and every wood: Wood {
      after.contents.ml_years_in(wood) + lost.ml_years_in(wood)
        == before.contents.ml_years_in(wood) + if wood == before.wood { ml_in(after) } else { 0 }
    }
}

// Whether the cask is still a quarter full, or else has lost nothing.
pub spec fn is_tap_respected(before: Cask, after: Cask) -> Bool {
  ml_in(after) * 4 >= after.liters * 1000 or ml_in(after) >= ml_in(before)
}

test "a cask keeps its last quarter, and each wood loses its own share in a year" {
  var cask = Cask(:chestnut, 10)
  cask.receive(vinegar.must(0, 10_000))
  expect cask.give(9000).volume() == 7500
  expect cask.give(1).volume() == 0
  expect cask.rest().volume() == 150
  expect (cask.volume(), cask.room(), cask.spare()) == (2350, 7650, 0)
  expect cask.contents.ml_years_in(:chestnut) == 2350
}
