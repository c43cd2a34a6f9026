// One year in the cellar: bottle, top up from the foot of the stairs to the top, add must, and
// wait.
import json { Json }
import ./calendar { Year }
import ./cask { Cask, ml_per_liter }
import ./cellar { Cellar, Chore }
import ./grading { Stars, Tasting }
import ./grapes { Vineyard, Weather }
import ./vinegar { Ml, Vinegar }
import ./year_spec {
  are_bottlings, bottled_from, tapped, cellar_after, is_agenda, is_course, is_report_of,
  is_unbroken, is_year,
}

pub const bottle_ml = 100

// No cask holds more bottles than this.
pub type Bottles = Int where 0 <= it <= 1000

// Bottles from a younger cask, on top of those from the oldest.
pub data Tap { at: Size, bottles: Bottles }

// The most liters of must to buy. `to_the_brim` is enough to fill any cask.
pub const to_the_brim = 100
pub type MustLimit = Int where 0 <= it <= to_the_brim

pub data Plan {
  bottles: Bottles,
  grapes: Vineyard,
  most_must: MustLimit = to_the_brim,
  tap: Tap? = none,
  // How many of the oldest cask's bottles go into the rack.
  lay_down: Bottles = 0,
  // How many bottles to sell from each year's lot.
  from_rack: Map<Year, Bottles> = Map(),
}

pub Plan is Json

// What carries over to the next year. Tapping a younger cask, stinting on must and selling from the
// rack don't.
pub fn Plan.routine(self) -> Plan {
  Plan { ..self, most_must: to_the_brim, tap: none, from_rack: Map() }
}

// The part of a plan that the casks feel.
pub fn Plan.without_rack(self) -> Plan { Plan { ..self, lay_down: 0, from_rack: Map() } }

pub fn Plan.selling(take self, lot: Year, bottles: Bottles) -> Plan {
  if bottles == 0 { @from_rack.swap_remove(lot) } else { @from_rack[lot] = bottles }
  self
}

// The whole bottles that are above the cask's tap.
pub fn spare_bottles(cask: Cask) -> Bottles { cask.spare() / bottle_ml }

// The cellar, and the rating of each harvest so far, which is all that a year's work changes.
pub data Stock { cellar: Cellar, stars: List<Stars> }

// Each of `batches` was drawn from one cask in one go, so its bottles are all alike.
pub data Yield {
  batches: List<Vinegar> = [],
  must: Ml = 0,
  evaporated: Ml = 0,
  // How the year went, for the claims to read. It's never worked out.
  pours: ProofOnly<List<Pour>> = proof_only([]),
}

pub fn Stock.taste(self, at: Size) -> Tasting { grading.taste(@cellar.casks[at].contents, @stars) }

pub fn Stock.taste_oldest(self) -> Tasting { @taste(@cellar.foot()) }

pub fn Stock.oldest_draw(self, plan: Plan) -> Bottles {
  min(plan.bottles, spare_bottles(@cellar.casks[@cellar.foot()]))
}

// A plan that asks for more than a cask can spare gets the whole bottles that it can.
pub fn Stock.chores(self, plan: Plan) -> List<Chore> {
  claim is_agenda(result, self, plan)

  foot = @cellar.foot()
  var taps: List<Tap> = [Tap { at: foot, bottles: plan.bottles }]
  if plan.tap is some(tap) and tap.at < foot { taps.push(tap) }

  var chores = List<Chore>()
  for done, tap in taps {
    invariant are_bottlings(chores, @cellar.casks, plan, chores.size)
    invariant chores.size == taps[..done].count(it => bottled_from(@cellar.casks, plan, it.at) > 0)

    bottles = min(tap.bottles, spare_bottles(@cellar.casks[tap.at]))
    if bottles > 0 { chores.push(:bottle(tap.at, bottles * bottle_ml)) }
  }

  spec batches = chores.size
  prove batches == tapped(@cellar.casks, plan).size
  for at in reverse 1..@cellar.casks.size {
    invariant chores.size == batches + @cellar.casks.size - at
    invariant are_bottlings(chores, @cellar.casks, plan, batches)
    invariant every i in batches..chores.size {
      chores[i] is :top_up(place) and place == batches + foot - i
    }

    chores.push(:top_up(at))
  }

  if plan.most_must > 0 {
    chores.push(:fill(@stars.size, plan.most_must * ml_per_liter))
  }

  chores.push(:rest)
  chores
}

pub fn Stock.work_year(edit self, plan: Plan, weather: Weather) -> Yield {
  claim is_year(old self, plan, result, @cellar)
  claim @stars == old @stars + [plan.grapes.stars_after(weather)]

  var made = Yield {}
  chores = @chores(plan)
  for done, chore in chores {
    invariant made.pours.map(pour => pour.chore) == chores[..done]
    invariant is_unbroken(old @cellar, made.pours) and is_report_of(made, made.pours)
    invariant @cellar == cellar_after(old @cellar, made.pours, made.pours.size)

    moved = @cellar.work(chore)
    made.pours = proof_only(made.pours + [Pour { chore, moved, cellar: @cellar }])
    match chore {
      :bottle(_, _) => made.batches.push(moved)
      :top_up(_) => {}
      :fill(_, _) => made.must += moved.volume()
      :rest => made.evaporated += moved.volume()
    }
  }

  @stars.push(plan.grapes.stars_after(weather))
  made
}

// A chore, the vinegar that it moved, and the cellar just afterward.
pub data Pour { chore: Chore, moved: Vinegar, cellar: Cellar }

// Goes through a year's chores on a copy, so that each can be shown.
pub fn Stock.rehearse(self, plan: Plan) -> List<Pour> {
  claim is_course(self, plan, result)

  var cellar = @cellar, pours = List<Pour>()
  chores = @chores(plan)
  for done, chore in chores {
    invariant pours.map(pour => pour.chore) == chores[..done]
    invariant is_unbroken(@cellar, pours) and cellar == cellar_after(@cellar, pours, pours.size)

    moved = cellar.work(chore)
    pours.push(Pour { chore, moved, cellar })
  }

  pours
}

pub const founders_plan = Plan { bottles: 45, grapes: :hillside }

// The founder filled four casks and left them alone for fifteen years, before he sold a bottle.
pub fn inherited_stock() -> Stock {
  var stock = Stock { cellar: Cellar(:oak, 60), stars: [] }
  stock.cellar.install(:chestnut, 40)
  stock.cellar.install(:chestnut, 25)
  stock.cellar.install(:mulberry, 15)
  for year in calendar.founding_year..calendar.first_year {
    bottles = if year < calendar.founding_year + 15 { 0 } else { founders_plan.bottles }
    _ = stock.work_year(Plan { ..copy founders_plan, bottles }, grapes.weather_in(year, 0))
  }

  stock
}
