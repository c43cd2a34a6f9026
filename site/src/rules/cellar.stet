// The casks on their stairs, and the account of where each harvest has gone.
import ./cask { Cask, Liters, gave, is_tap_respected, received, rested }
import ./vinegar { Harvest, Ml, Vinegar }
import ./woods { Wood }

pub type Cellar {
  // From the top of the stairs, where the must goes in, to the oldest cask at the foot.
  pub readonly casks: List<Cask>,
  pub readonly bought: Vinegar,
  pub readonly bottled: Vinegar,
  pub readonly evaporated: Vinegar,
}
  claim @casks.size > 0
  // Every milliliter of every harvest is in a cask, in a bottle or in the air.
  claim every harvest: Harvest {
    @bought.ml_of(harvest)
      == @casks.sum(cask => cask.contents.ml_of(harvest))
        + @bottled.ml_of(harvest)
        + @evaporated.ml_of(harvest)
  }

pub fn Cellar.new(wood: Wood, liters: Liters) -> Cellar {
  Cellar {
    casks: [Cask(wood, liters)],
    bought: Vinegar(),
    bottled: Vinegar(),
    evaporated: Vinegar(),
  }
}

pub fn Cellar.foot(self) -> Size { @casks.size - 1 }

pub fn Cellar.held(self, harvest: Harvest) -> Ml {
  @casks.sum(cask => cask.contents.ml_of(harvest))
}

// Casks stand in order of size, and a new one goes above any others of its own size.
pub fn Cellar.place_for(self, liters: Liters) -> Size {
  @casks.find_where(cask => cask.liters <= liters) else @casks.size
}

pub fn Cellar.install(edit self, wood: Wood, liters: Liters) {
  spec place = old @place_for(liters)
  claim @casks == (old @casks)[..place] + [Cask(wood, liters)] + (old @casks)[place..]

  @casks.insert(@place_for(liters), Cask(wood, liters))
}

// One piece of a year's work. `at` is a cask's place, counted from the top.
pub type Chore =
  | bottle(at: Size, wanted: Ml)
  | top_up(at: Size)
  | fill(harvest: Harvest, wanted: Ml)
  | rest

// Returns the vinegar that the chore moved.
pub fn Cellar.work(edit self, chore: Chore) -> Vinegar {
  claim @casks.size == old @casks.size

  // A cask that holds anything is never emptied.
  claim every i, before in old @casks {
    if before.volume() > 0 { @casks[i].volume() > 0 }
  }

  // Only evaporation takes a cask below its tap.
  claim chore is :rest or every i, before in old @casks { is_tap_respected(before, @casks[i]) }

  match chore {
    :bottle(at, wanted) => @bottle(at, wanted)
    :top_up(at) => @top_up(at)
    :fill(harvest, wanted) => @fill(harvest, wanted)
    :rest => @rest()
  }
}

fn Cellar.bottle(edit self, at: Size, wanted: Ml) -> Vinegar {
  require at < @casks.size
  claim gave(old @casks[at], result, @casks[at])

  drawn = @casks[at].give(wanted)
  @bottled.mix_in(drawn)
  drawn
}

fn Cellar.top_up(edit self, at: Size) -> Vinegar {
  require 0 < at < @casks.size
  claim gave(old @casks[at - 1], result, @casks[at - 1])
  claim received(old @casks[at], result, @casks[at])
  claim @casks[at].room() == 0 or @casks[at - 1].spare() == 0

  room = @casks[at].room()
  poured = @casks[at - 1].give(room)
  @casks[at].receive(poured)
  poured
}

fn Cellar.fill(edit self, harvest: Harvest, wanted: Ml) -> Vinegar {
  claim received(old @casks[0], result, @casks[0])
  claim result.harvests.sum() == min(wanted, old @casks[0].room())

  must = vinegar.must(harvest, min(wanted, @casks[0].room()))
  @casks[0].receive(must)
  @bought.mix_in(must)
  must
}

fn Cellar.rest(edit self) -> Vinegar {
  claim @casks.size == old @casks.size
  claim every i, before in old @casks {
    if before.volume() > 0 { @casks[i].volume() > 0 }
  }

  var lost = Vinegar()
  for at in 0..@casks.size { lost.mix_in(@rest_cask(at)) }

  lost
}

fn Cellar.rest_cask(edit self, at: Size) -> Vinegar {
  require at < @casks.size
  claim rested(old @casks[at], result, @casks[at])

  lost = @casks[at].rest()
  @evaporated.mix_in(lost)
  lost
}
