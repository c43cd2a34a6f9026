// The casks on their stairs, and the account of where each harvest has gone.
import ./cask {
  Cask, Liters, gave, is_tap_respected, ml_in, over_tap, received, rested, room_in, years_loss,
}
import ./vinegar { Harvest, Ml, Vinegar, is_blend, is_must }
import ./woods { Wood }

pub type Cellar {
  // From the top of the stairs, where the must goes in, to the oldest cask at the foot.
  pub readonly casks: List<Cask>,
  pub readonly bought: Vinegar,
  pub readonly bottled: Vinegar,
  pub readonly evaporated: Vinegar,
}
  claim @casks.size > 0
  // No cask stands below a smaller one.
  claim every at in 1..@casks.size { @casks[at - 1].liters >= @casks[at].liters }
  // Every milliliter of every harvest is in a cask, in a bottle or in the air.
  claim every harvest: Harvest {
    @bought.ml_of(harvest)
      == @casks.sum(cask => cask.contents.ml_of(harvest))
        + @bottled.ml_of(harvest)
        + @evaporated.ml_of(harvest)
  }

pub fn Cellar.new(wood: Wood, liters: Liters) -> Cellar {
  Cellar {
    casks: [Cask(wood, liters)],
    bought: Vinegar(),
    bottled: Vinegar(),
    evaporated: Vinegar(),
  }
}

pub fn Cellar.foot(self) -> Size { @casks.size - 1 }

pub fn Cellar.held(self, harvest: Harvest) -> Ml {
  @casks.sum(cask => cask.contents.ml_of(harvest))
}

// Casks stand in order of size, and a new one goes above any others of its own size.
pub fn Cellar.place_for(self, liters: Liters) -> Size {
  claim result <= @casks.size
  claim every at, cask in @casks { (at < result) == (cask.liters > liters) }

  @casks.find_where(cask => cask.liters <= liters) else @casks.size
}

// Adds an empty cask.
pub fn Cellar.install(edit self, wood: Wood, liters: Liters) {
  spec place = old @place_for(liters)
  claim @casks == (old @casks)[..place] + [Cask(wood, liters)] + (old @casks)[place..]
  claim has_same_account(old self, self)

  @casks.insert(@place_for(liters), Cask(wood, liters))
}

// A new cask is filled from the one above it. At the top of the stairs, it waits for the must.
pub fn Cellar.set_up(edit self, wood: Wood, liters: Liters) {
  claim is_set_up(old self, wood, liters, self)

  at = @place_for(liters)
  @install(wood, liters)
  if at > 0 { _ = @work(:top_up(at)) }
}

// Whether there's one more cask, which holds just what the one above it gave, and nothing else has
// changed.
pub spec fn is_set_up(before: Cellar, wood: Wood, liters: Liters, after: Cellar) -> Bool {
  place = before.place_for(liters)
  if after.casks.size != before.casks.size + 1 { return false }

  added = after.casks[place]
  is_filled = if place == 0 {
    added.contents == Vinegar()
  } else {
    gave(before.casks[place - 1], added.contents, after.casks[place - 1])
      and ml_in(added) == min(liters * 1000, over_tap(before.casks[place - 1]))
  }

  added.wood == wood
    and added.liters == liters
    and is_filled
    and (every at in 0..place - 1 { after.casks[at] == before.casks[at] })
    and (every at in place..before.casks.size { after.casks[at + 1] == before.casks[at] })
    and has_same_account(before, after)
}

// Vinegar is never spilled, so a cask can only be replaced by one that holds it all.
pub fn Cellar.can_replace(self, at: Size, liters: Liters) -> Bool {
  @casks.get(at) is some(cask) and cask.fits_in(liters)
}

// A replacement passes only the casks that it has to, and so never one of its own size.
pub fn Cellar.place_for_replacement(self, at: Size, liters: Liters) -> Size {
  require at < @casks.size

  if liters < @casks[at].liters { return @place_for(liters) - 1 }
  @casks[..at].find_where(cask => cask.liters < liters) else at
}

pub fn Cellar.replace(edit self, at: Size, wood: Wood, liters: Liters) {
  proved require @can_replace(at, liters)
  claim is_replaced(old self, at, wood, liters, self)

  place = @place_for_replacement(at, liters)
  retired = @casks.remove(at)
  @casks.insert(place, retired.poured_into(wood, liters))
}

// Whether a new cask has the very vinegar of the one that was at `at`, and stands as near to that
// step as the order of sizes allows. The other casks and the account are as they were.
pub spec fn is_replaced(
  before: Cellar,
  at: Size,
  wood: Wood,
  liters: Liters,
  after: Cellar,
) -> Bool {
  retired = before.casks.get(at) else return false
  others = before.casks[..at] + before.casks[at + 1..]
  has_same_account(before, after) and any place, added in after.casks {
    added.wood == wood
      and added.liters == liters
      and added.contents == retired.contents
      and after.casks[..place] + after.casks[place + 1..] == others
      and every step in 0..=others.size {
        if is_in_order_at(step, liters, others) { (place - at).abs() <= (step - at).abs() }
      }
  }
}

spec fn is_in_order_at(step: Int, liters: Liters, others: [Cask]) -> Bool {
  every i, cask in others {
    if i < step { cask.liters >= liters } else { cask.liters <= liters }
  }
}

spec fn has_same_account(before: Cellar, after: Cellar) -> Bool {
  after.bought == before.bought
    and after.bottled == before.bottled
    and after.evaporated == before.evaporated
}

// One piece of a year's work. `at` is a cask's place, counted from the top.
pub type Chore =
  | bottle(at: Size, wanted: Ml)
  | top_up(at: Size)
  | fill(harvest: Harvest, wanted: Ml)
  | rest

// Whether the chore has been done, moving exactly `moved`, and nothing else has happened.
pub spec fn did(before: Cellar, chore: Chore, moved: Vinegar, after: Cellar) -> Bool {
  after.casks.size == before.casks.size
    and is_poured(before.casks, chore, moved, after.casks)
    and (every at, cask in before.casks { touches(chore, at) or after.casks[at] == cask })
    and is_entered_if(chore is :fill(_, _), before.bought, moved, after.bought)
    and is_entered_if(chore is :bottle(_, _), before.bottled, moved, after.bottled)
    and is_entered_if(chore is :rest, before.evaporated, moved, after.evaporated)
}

spec fn is_poured(before: [Cask], chore: Chore, moved: Vinegar, after: [Cask]) -> Bool {
  require after.size == before.size > 0

  volume = moved.harvests.sum()
  match chore {
    :bottle(at, wanted) => at < before.size
      and gave(before[at], moved, after[at])
      and volume == min(wanted, over_tap(before[at]))
    :top_up(at) => 0 < at < before.size
      and gave(before[at - 1], moved, after[at - 1])
      and received(before[at], moved, after[at])
      and volume == min(room_in(before[at]), over_tap(before[at - 1]))
    :fill(harvest, wanted) => is_must(moved, harvest)
      and received(before[0], moved, after[0])
      and volume == min(wanted, room_in(before[0]))
    :rest => (every at, cask in before { has_rested(cask, after[at]) })
      and volume == before.sum(years_loss)
  }
}

spec fn has_rested(before: Cask, after: Cask) -> Bool {
  any lost: Vinegar { rested(before, lost, after) }
}

spec fn touches(chore: Chore, place: Int) -> Bool {
  match chore {
    :bottle(at, _) => place == at
    :top_up(at) => place == at or place == at - 1
    :fill(_, _) => place == 0
    :rest => true
  }
}

// A column of the account gains what its own kind of chore moved, and no other chore changes it.
spec fn is_entered_if(is_its_chore: Bool, before: Vinegar, moved: Vinegar, after: Vinegar) -> Bool {
  if is_its_chore { is_blend(after, before, moved) } else { after == before }
}

// Returns the vinegar that the chore moved.
pub fn Cellar.work(edit self, chore: Chore) -> Vinegar {
  claim did(old self, chore, result, self)

  // A cask that holds anything is never emptied.
  claim every i, before in old @casks {
    if ml_in(before) > 0 { ml_in(@casks[i]) > 0 }
  }

  // Only evaporation takes a cask below its tap.
  claim chore is :rest or every i, before in old @casks { is_tap_respected(before, @casks[i]) }

  match chore {
    :bottle(at, wanted) => @bottle(at, wanted)
    :top_up(at) => @top_up(at)
    :fill(harvest, wanted) => @fill(harvest, wanted)
    :rest => @rest()
  }
}

fn Cellar.bottle(edit self, at: Size, wanted: Ml) -> Vinegar {
  require at < @casks.size
  claim did(old self, :bottle(at, wanted), result, self)

  drawn = @casks[at].give(wanted)
  @bottled.mix_in(drawn)
  drawn
}

fn Cellar.top_up(edit self, at: Size) -> Vinegar {
  require 0 < at < @casks.size
  claim did(old self, :top_up(at), result, self)
  claim room_in(@casks[at]) == 0 or over_tap(@casks[at - 1]) == 0

  room = @casks[at].room()
  poured = @casks[at - 1].give(room)
  @casks[at].receive(poured)
  poured
}

fn Cellar.fill(edit self, harvest: Harvest, wanted: Ml) -> Vinegar {
  claim did(old self, :fill(harvest, wanted), result, self)

  must = vinegar.must(harvest, min(wanted, @casks[0].room()))
  @casks[0].receive(must)
  @bought.mix_in(must)
  must
}

fn Cellar.rest(edit self) -> Vinegar {
  claim did(old self, :rest, result, self)

  var lost = Vinegar()
  for at in 0..@casks.size {
    invariant every i in 0..at { has_rested(old @casks[i], @casks[i]) }
    invariant every i in at..@casks.size { @casks[i] == old @casks[i] }
    invariant lost.harvests.sum() == (old @casks)[..at].sum(years_loss)
    invariant is_blend(@evaporated, old @evaporated, lost)

    lost.mix_in(@rest_cask(at))
  }

  lost
}

fn Cellar.rest_cask(edit self, at: Size) -> Vinegar {
  require at < @casks.size
  claim rested(old @casks[at], result, @casks[at])
  claim is_blend(@evaporated, old @evaporated, result)

  lost = @casks[at].rest()
  @evaporated.mix_in(lost)
  lost
}
