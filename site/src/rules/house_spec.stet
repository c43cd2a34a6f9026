// What each move promises, and what a year writes in the books, for the claims in house. None of
// this runs.
import ./batches { are_batches_of }
import ./books { Entry, balance_of }
import ./cask { Liters, ml_in }
import ./cellar { is_replaced, is_set_up }
import ./grading { Tasting, is_tasting_of }
import ./grapes { Weather }
import ./hopes { Wish }
import ./house { House, Move, Outcome, Years, cask_price }
import ./rack { Trade }
import ./rack_spec { is_traded }
import ./season { Plan, Yield }
import ./vinegar { Harvest }
import ./woods { Wood }
import ./year_spec { bottled_from, is_year }

// Each move has one function below. It says all that's promised about when the move is allowed,
// what it changes and what it leaves alone.
pub spec fn is_as_promised(before: House, move: Move, is_allowed: Bool, after: House) -> Bool {
  match move {
    :work(plan, years) => work_promise(before, plan, years, is_allowed, after)
    :buy_cask(wood, liters) => buy_cask_promise(before, wood, liters, is_allowed, after)
    :replace_cask(at, wood, liters) => {
      replace_cask_promise(before, at, wood, liters, is_allowed, after)
    }
    :add_room => add_room_promise(before, is_allowed, after)
    :grant(wish) => grant_promise(before, wish, is_allowed, after)
    :take_keys => take_keys_promise(before, is_allowed, after)
  }
}

// A keeper can always work. The books only ever gain pages, and however many years are worked, the
// purse gains just what those pages show.
spec fn work_promise(
  before: House,
  plan: Plan,
  years: Years,
  is_allowed: Bool,
  after: House,
) -> Bool {
  is_allowed == (before.stage is :working)
    and if is_allowed {
      before.entries.size < after.entries.size <= before.entries.size + years
        and before.entries.is_prefix_of(after.entries)
        and after.purse - earned(after) == before.purse - earned(before)
        and (years > 1 or is_year_later(before, plan, before.weather(), after))
        and after.rack.room == before.rack.room
        and after.granted == before.granted
    }
}

// The cooper makes only his own sizes, whatever a save asks for, and never a ninth cask.
spec fn buy_cask_promise(
  before: House,
  wood: Wood,
  liters: Liters,
  is_allowed: Bool,
  after: House,
) -> Bool {
  if is_allowed {
    cask.sizes.has(liters)
      and after.stock.cellar.casks.size <= 8
      and is_set_up(before.stock.cellar, wood, liters, after.stock.cellar)
      and is_paid(before, cask_price(wood, liters), after)
      and takes_no_time(before, after)
      and after.rack == before.rack
      and after.granted == before.granted
  }
}

// Any keeper at work who has the money can replace any cask, however many there are, with one of
// the cooper's that holds its vinegar.
spec fn replace_cask_promise(
  before: House,
  at: Size,
  wood: Wood,
  liters: Liters,
  is_allowed: Bool,
  after: House,
) -> Bool {
  retired = before.stock.cellar.casks.get(at) else return not is_allowed
  can_be_had = before.stage is :working
    and before.purse >= cask_price(wood, liters)
    and cask.sizes.has(liters)
    and ml_in(retired) <= liters * 1000

  // It spills nothing, and spoils nothing: the new cask tastes as the old one did.
  is_unspilled = every harvest: Harvest { held_of(after, harvest) == held_of(before, harvest) }
  is_unspoiled = any added in after.stock.cellar.casks {
    added.wood == wood and added.liters == liters and every tasting: Tasting {
      is_tasting_of(tasting, added.contents, after.stock.stars)
        == is_tasting_of(tasting, retired.contents, before.stock.stars)
    }
  }

  is_allowed == can_be_had
    and if is_allowed {
      is_replaced(before.stock.cellar, at, wood, liters, after.stock.cellar)
        and is_unspilled
        and is_unspoiled
        and is_paid(before, cask_price(wood, liters), after)
        and takes_no_time(before, after)
        and after.rack == before.rack
        and after.granted == before.granted
        and (after.keeper, after.stage, after.habit) == (before.keeper, before.stage, before.habit)
    }
}

// Room is 60 places for 600 lire, up to 300, for any keeper at work who has the money.
spec fn add_room_promise(before: House, is_allowed: Bool, after: House) -> Bool {
  can_be_had = before.stage is :working and before.purse >= 600 and before.rack.room <= 240
  is_allowed == can_be_had
    and if is_allowed {
      after.rack.room == before.rack.room + 60
        and is_paid(before, 600, after)
        and takes_no_time(before, after)
        and after.stock == before.stock
        and after.rack.lots == before.rack.lots
        and after.granted == before.granted
    }
}

// A wish that's paid for is recorded, and doesn't touch the cellar.
spec fn grant_promise(before: House, wish: Wish, is_allowed: Bool, after: House) -> Bool {
  if is_allowed {
    after.granted == before.granted + [wish]
      and is_paid(before, wish.cost, after)
      and takes_no_time(before, after)
      and after.stock == before.stock
      and after.rack == before.rack
  }
}

// The keys can be taken just when they're offered. They go to the next in line, who can work, and
// who inherits the very cellar that was left, the rack, and the purse or the debt.
spec fn take_keys_promise(before: House, is_allowed: Bool, after: House) -> Bool {
  is_allowed == (before.stage is :handing_over)
    and if is_allowed {
      Int(after.keeper) == Int(before.keeper) + 1
        and after.stage is :working
        and takes_no_time(before, after)
        and identical(after.stock, before.stock)
        and after.rack == before.rack
        and after.purse == before.purse
        and after.granted == before.granted
    }
}

// Nothing but a year's work can put the house in debt.
spec fn is_paid(before: House, price: Int, after: House) -> Bool {
  after.purse == before.purse - price and after.purse >= 0
}

// Only work makes time pass, rates a harvest, writes in the books or judges a keeper.
spec fn takes_no_time(before: House, after: House) -> Bool {
  after.stock.stars == before.stock.stars
    and after.entries == before.entries
    and after.legacies == before.legacies
}

// Whether `after` is one year on from `before`, and has that year's entry added to its books.
pub spec fn is_year_later(before: House, plan: Plan, weather: Weather, after: House) -> Bool {
  entry = after.entries.last() else return false
  after.entries == before.entries + [entry] and is_outcome(before, plan, weather, Outcome {
    stock: after.stock,
    rack: after.rack,
    entry,
    purse: after.purse,
  })
}

// Whether the entry records a true year in the cellar, and the purse has gained just what it shows.
pub spec fn is_outcome(house: House, plan: Plan, weather: Weather, outcome: Outcome) -> Bool {
  (before, entry) = (house.stock, outcome.entry)
  is_recorded = any made: Yield {
    is_year(before, plan, made, outcome.stock.cellar)
      and are_batches_of(entry.batches, made.batches, before.stars)
      and entry.must == made.must
      and entry.evaporated == made.evaporated
  }

  casks = before.cellar.casks
  is_recorded
    and entry.year == 1876 + before.stars.size
    and (every sale in entry.sales { sale.year == entry.year })
    and is_traded(
      house.rack,
      plan,
      bottled_from(casks, plan, casks.size - 1) / 100,
      entry.batches,
      Trade { laid_down: entry.laid_down, sales: entry.sales },
      outcome.rack,
    )
    and (every harvest: Harvest {
      outcome.stock.cellar.bottled.ml_of(harvest)
        == before.cellar.bottled.ml_of(harvest) + bottled_of(entry, harvest)
    })
    and outcome.stock.stars == before.stars + [plan.grapes.stars_after(weather)]
    and entry.grapes == (entry.must * plan.grapes.price_after(weather) + 999) / 1000
    and outcome.purse == house.purse + balance_of(entry)
}

// Whatever a plan lays down or sells from whichever rack, the casks fare as they would without it.
pub proof fn the_rack_changes_no_cask(house: House, other: House, plan: Plan) {
  require other.stock == house.stock and other.seed == house.seed
  claim if house.outcome_of(plan) returns one {
    if other.outcome_of(plan.without_rack()) returns plain { one.stock == plain.stock }
  }
}

// What has been bottled but is in no batch, as the founder's bottles aren't.
pub spec fn unbooked(house: House, harvest: Harvest) -> Int {
  house.stock.cellar.bottled.ml_of(harvest) - house.entries.sum(entry => bottled_of(entry, harvest))
}

spec fn held_of(house: House, harvest: Harvest) -> Int {
  house.stock.cellar.casks.sum(it => it.contents.ml_of(harvest))
}

pub spec fn earned(house: House) -> Int { house.entries.sum(balance_of) }

spec fn bottled_of(entry: Entry, harvest: Harvest) -> Int {
  entry.batches.sum(batch => batch.contents.ml_of(harvest))
}
