// The whole game: a cellar, a purse, and the family that hands them on.
import json { Json }
import ./batches { Batch, are_batches_of }
import ./books { Entry, Lire, Sale, balance_of }
import ./calendar { Year }
import ./cask { Liters, ml_in, ml_per_liter }
import ./cellar { is_replaced, is_set_up }
import ./family { Keeper }
import ./grading { Tasting, Tenths, is_tasting_of }
import ./grapes { Weather }
import ./hopes { Order, Wish }
import ./legacy { Legacy }
import ./rack { Rack, Trade, bay_price }
import ./rack_spec { bottles_in, drawn_of, is_traded, racked_of, sold_of }
import ./season { Plan, Stock, Yield }
import ./vinegar { Harvest }
import ./woods { Wood }
import ./year_promises
import ./year_spec { bottled_from, is_year }

pub const most_casks = 8

const first_purse = 600
const first_score: Tenths = season.inherited_stock().taste_oldest().score()

// Between two keepers, the house is `handing_over` until the heir takes the keys.
pub type Stage = working | handing_over | finished | ruined

pub type Years = Int where 1 <= it <= 5

// A cask to replace is named by its place, counted from the top.
pub type Move =
  | work(Plan, Years)
  | buy_cask(Wood, Liters)
  | grant(Wish)
  | take_keys
  | add_room
  | replace_cask(Size, Wood, Liters)

pub Move is Json

pub type House {
  pub readonly seed: Int,
  pub readonly stock: Stock,
  pub readonly rack: Rack = Rack(),
  pub readonly purse: Lire = first_purse,
  pub readonly keeper: Keeper = :elvira,
  pub readonly stage: Stage = :working,
  // The routine that was followed last year.
  pub readonly habit: Plan = season.founders_plan,
  pub readonly entries: List<Entry> = [],
  pub readonly granted: List<Wish> = [],
  pub readonly legacies: List<Legacy> = [],
}
  // Whatever is done, the batches in the books gain exactly what is bottled, harvest by harvest.
  claim every method {
    every harvest: Harvest { unbooked(self, harvest) == unbooked(old self, harvest) }
  }
  // Every bottle that's been drawn is in the rack or in exactly one sale, with the contents and the
  // grade that it was bottled with.
  claim every batch: Batch {
    @entries.sum(entry => drawn_of(entry.batches, batch))
      == racked_of(@rack.lots, batch) + @entries.sum(entry => sold_of(entry.sales, batch))
  }
  // The cellar, the rack and the purse that wait for an heir are those that the parent was judged
  // on.
  claim if @stage is :handing_over {
    @legacies.last() is some(left)
      and left.stock == @stock
      and left.racked == bottles_in(@rack.lots)
      and left.purse == @purse
  }
  // Each heir is said to have found the oldest cask at the score that the parent is said to have
  // left.
  claim every heir in 1..@legacies.size {
    @legacies[heir].score_found == @legacies[heir - 1].score_left()
  }

// What has been bottled but is in no batch, as the founder's bottles aren't.
spec fn unbooked(house: House, harvest: Harvest) -> Int {
  house.stock.cellar.bottled.ml_of(harvest) - house.entries.sum(entry => bottled_of(entry, harvest))
}

spec fn held_of(house: House, harvest: Harvest) -> Int {
  house.stock.cellar.casks.sum(it => it.contents.ml_of(harvest))
}

spec fn earned(house: House) -> Int { house.entries.sum(balance_of) }

spec fn bottled_of(entry: Entry, harvest: Harvest) -> Int {
  entry.batches.sum(batch => batch.contents.ml_of(harvest))
}

pub fn House.new(seed: Int) -> House { House { seed, stock: season.inherited_stock() } }

pub fn House.year(self) -> Year { calendar.year_of(@stock.stars.size) }

pub fn House.weather(self) -> Weather { grapes.weather_in(@year(), @seed) }

// Returns false if the move isn't allowed now.
pub fn House.play(edit self, move: Move) -> Bool {
  claim result == old @allows(move)
  claim result or identical(self, old self)

  // A keeper can always work, and the books only ever gain pages.
  claim if move is :work(_, years) and old @stage is :working {
    result and old @entries.size < @entries.size <= old @entries.size + years
  }

  claim (old @entries).is_prefix_of(@entries)

  // However many years are worked, the purse gains just what their pages show.
  claim if result and move is :work(plan, 1) { is_year_later(old self, plan, old @weather(), self) }
  claim if move is :work(_, _) { @purse - earned(self) == old @purse - earned(old self) }

  // A cask or a wish costs its price, and a wish doesn't touch the cellar.
  claim if result and move is :buy_cask(wood, liters) {
    is_set_up(old @stock.cellar, wood, liters, @stock.cellar)
      and @stock.cellar.casks.size <= 8
      and @purse == old @purse - cask_price(wood, liters)
  }

  claim if result and move is :grant(wish) {
    @stock == old @stock and @purse == old @purse - wish.cost
  }

  // Any keeper at work who has the money can replace any cask, however many there are, with one of
  // the cooper's that holds its vinegar.
  claim if move is :replace_cask(at, wood, liters) {
    result
      == (old @stage is :working
        and old @purse >= cask_price(wood, liters)
        and cask.sizes.has(liters)
        and old @stock.cellar.casks.get(at) is some(retired)
        and ml_in(retired) <= liters * 1000)
  }

  claim if result and move is :replace_cask(at, wood, liters) {
    is_replaced(old @stock.cellar, at, wood, liters, @stock.cellar)
      and @purse == old @purse - cask_price(wood, liters)
      and (@keeper, @stage, @habit) == old (@keeper, @stage, @habit)
  }

  // A replacement spills nothing, and spoils nothing: the new cask tastes as the old one did.
  claim if result and move is :replace_cask(at, wood, liters) {
    (every harvest: Harvest { held_of(self, harvest) == held_of(old self, harvest) })
      and any added in @stock.cellar.casks {
        added.wood == wood and added.liters == liters and every tasting: Tasting {
          is_tasting_of(tasting, added.contents, @stock.stars)
            == is_tasting_of(tasting, old @stock.cellar.casks[at].contents, old @stock.stars)
        }
      }
  }

  // Room is 60 places for 600 lire, up to 300, for any keeper at work who has the money.
  claim if move is :add_room {
    result == (old @stage is :working and old @purse >= 600 and old @rack.room <= 240)
  }

  claim if result and move is :add_room {
    @rack.room == old @rack.room + 60 and @purse == old @purse - 600 and @stock == old @stock
  } else {
    @rack.room == old @rack.room
  }

  // Only work puts a bottle in the rack or takes one out, so the heir inherits them all.
  claim move is :work(_, _) or @rack.lots == old @rack.lots

  // A wish that's paid for is recorded, and nothing else gives or takes one.
  claim if result and move is :grant(wish) {
    @granted == old @granted + [wish]
  } else {
    @granted == old @granted
  }

  // Only work makes time pass, rates a harvest, writes in the books or judges a keeper.
  claim if move is not :work(_, _) {
    @stock.stars == old @stock.stars and @entries == old @entries and @legacies == old @legacies
  }

  // The keys can be taken just when they're offered. They go to the next in line, who can work.
  claim if move is :take_keys { result == (old @stage is :handing_over) }
  claim if result and move is :take_keys {
    Int(@keeper) == Int(old @keeper) + 1 and @stage is :working
  }

  // The heir inherits the very cellar that was left, and the purse or the debt.
  claim if move is :take_keys { identical(@stock, old @stock) and @purse == old @purse }

  // Nothing but a year's work can put the house in debt.
  claim move is :work(_, _) or @purse >= min(old @purse, 0)

  // The cooper makes only his own sizes, whatever a save asks for.
  claim if result and move is :buy_cask(_, liters) { cask.sizes.has(liters) }

  if not @allows(move) { return false }
  match move {
    :work(plan, years) => @work(plan, years)
    :buy_cask(wood, liters) => @buy_cask(wood, liters)
    :grant(wish) => @grant(wish)
    :take_keys => @take_keys()
    :add_room => @add_room()
    :replace_cask(at, wood, liters) => @replace_cask(at, wood, liters)
  }

  true
}

pub fn House.allows(self, move: Move) -> Bool {
  match move {
    :work(_, _) => @stage is :working
    :buy_cask(wood, liters) => {
      cask.sizes.has(liters) and @can_spend(cask_price(wood, liters)) and @has_free_step()
    }
    :grant(wish) => @can_spend(wish.cost) and @open_wishes().has(wish)
    :take_keys => @stage is :handing_over
    :add_room => @can_spend(bay_price) and @rack.can_grow()
    :replace_cask(at, wood, liters) => {
      cask.sizes.has(liters)
        and @can_spend(cask_price(wood, liters))
        and @stock.cellar.can_replace(at, liters)
    }
  }
}

fn House.can_spend(self, cost: Lire) -> Bool { @stage is :working and cost <= @purse }

pub fn House.has_free_step(self) -> Bool { @stock.cellar.casks.size < most_casks }

pub fn House.has_filled(self, order: Order) -> Bool {
  @entries.any(entry => entry.filled.has(order))
}

pub fn House.sales_of(self, batch: Batch) -> List<Sale> {
  @entries.flat_map(entry => entry.sales.filter(sale => sale.batch == batch))
}

pub fn House.open_orders(self) -> List<Order> {
  Order.all.filter(order => hopes.is_open(order.year, @year()) and not @has_filled(order))
}

pub fn House.open_wishes(self) -> List<Wish> {
  Wish.all.filter(wish => hopes.is_open(wish.year, @year()) and not @granted.has(wish))
}

fn House.grant(edit self, wish: Wish) {
  proved require @stage is :working

  @purse -= wish.cost
  @granted.push(wish)
}

fn House.add_room(edit self) {
  proved require @stage is :working and @rack.can_grow()

  @purse -= bay_price
  @rack.add_bay()
}

pub fn cask_price(wood: Wood, liters: Liters) -> Lire { wood.price * (liters + 20) / 2 }

fn House.buy_cask(edit self, wood: Wood, liters: Liters) {
  proved require @stage is :working

  @purse -= cask_price(wood, liters)
  @stock.cellar.set_up(wood, liters)
}

fn House.replace_cask(edit self, at: Size, wood: Wood, liters: Liters) {
  proved require @stage is :working and @stock.cellar.can_replace(at, liters)

  @purse -= cask_price(wood, liters)
  @stock.cellar.replace(at, wood, liters)
}

pub data Outcome { stock: Stock, rack: Rack, entry: Entry, purse: Lire }

// What a year would bring. The page shows this beforehand, and `work_year` then makes it so.
pub fn House.outcome_of(self, plan: Plan) -> Outcome {
  claim is_outcome(self, plan, @weather(), result)

  @outcome_in(plan, @weather())
}

fn House.outcome_in(self, plan: Plan, weather: Weather) -> Outcome {
  claim is_outcome(self, plan, weather, result)

  var stock = @stock
  made = stock.work_year(plan.without_rack(), weather)
  drawn = batches.grade_all(made.batches, @stock.stars)
  proof year_promises.the_account_agrees(@stock, plan, made, stock.cellar)
  proof year_promises.batches_come_from_their_casks(@stock, plan, made, stock.cellar)
  prove drawn.map(batch => batch.contents) == made.batches

  var rack = @rack
  Trade { laid_down, sales } = rack.trade(plan, drawn, @stock.oldest_draw(plan), @year())
  entry = Entry {
    year: @year(),
    batches: drawn,
    laid_down,
    sales,
    filled: @open_orders().filter(order => order.is_filled_by(sales)),
    must: made.must,
    evaporated: made.evaporated,
    grapes: (made.must * plan.grapes.price_after(weather)).ceil_div(ml_per_liter),
    household: @keeper.household,
    interest: books.interest_on(@purse),
    oldest: @stock.taste_oldest(),
  }

  Outcome { stock, rack, entry, purse: @purse + entry.balance() }
}

// Whether the entry records a true year in the cellar, and the purse has gained just what it shows.
spec fn is_outcome(house: House, plan: Plan, weather: Weather, outcome: Outcome) -> Bool {
  (before, entry) = (house.stock, outcome.entry)
  is_recorded = any made: Yield {
    is_year(before, plan, made, outcome.stock.cellar)
      and are_batches_of(entry.batches, made.batches, before.stars)
      and entry.must == made.must
      and entry.evaporated == made.evaporated
  }

  casks = before.cellar.casks
  is_recorded
    and entry.year == 1876 + before.stars.size
    and (every sale in entry.sales { sale.year == entry.year })
    and is_traded(
      house.rack,
      plan,
      bottled_from(casks, plan, casks.size - 1) / 100,
      entry.batches,
      Trade { laid_down: entry.laid_down, sales: entry.sales },
      outcome.rack,
    )
    and (every harvest: Harvest {
      outcome.stock.cellar.bottled.ml_of(harvest)
        == before.cellar.bottled.ml_of(harvest) + bottled_of(entry, harvest)
    })
    and outcome.stock.stars == before.stars + [plan.grapes.stars_after(weather)]
    and entry.grapes == (entry.must * plan.grapes.price_after(weather) + 999) / 1000
    and outcome.purse == house.purse + balance_of(entry)
}

// Whatever a plan lays down or sells from whichever rack, the casks fare as they would without it.
pub proof fn the_rack_changes_no_cask(house: House, other: House, plan: Plan) {
  require other.stock == house.stock and other.seed == house.seed
  claim if house.outcome_of(plan) returns one {
    if other.outcome_of(plan.without_rack()) returns plain { one.stock == plain.stock }
  }
}

pub fn House.is_ruined_by(self, purse: Lire) -> Bool { purse < -@keeper.credit() }

fn House.work(edit self, plan: Plan, years: Years) {
  proved require @stage is :working
  claim old @entries.size < @entries.size <= old @entries.size + years
  claim (old @entries).is_prefix_of(@entries)
  claim @purse - earned(self) == old @purse - earned(old self)
  claim if years == 1 { is_year_later(old self, plan, old @weather(), self) }

  @work_year(plan, @weather())
  for done in 1..years {
    invariant old @entries.size < @entries.size <= old @entries.size + done
    invariant @purse - earned(self) == old @purse - earned(old self)

    if @stage is :working { @work_year(plan.routine(), @weather()) }
  }
}

// Whether `after` is one year on from `before`, and has that year's entry added to its books.
spec fn is_year_later(before: House, plan: Plan, weather: Weather, after: House) -> Bool {
  entry = after.entries.last() else return false
  after.entries == before.entries + [entry] and is_outcome(before, plan, weather, Outcome {
    stock: after.stock,
    rack: after.rack,
    entry,
    purse: after.purse,
  })
}

fn House.work_year(edit self, plan: Plan, weather: Weather) {
  proved require @stage is :working
  claim is_year_later(old self, plan, weather, self)

  Outcome { stock, rack, entry, purse } = @outcome_in(plan, weather)
  (@stock, @rack, @purse, @habit) = (stock, rack, purse, plan.routine())
  @entries.push(entry)
  if @is_ruined_by(purse) {
    @stage = :ruined
  } else if @year() > @keeper.last_year() {
    @legacies.push(@legacy())
    @stage = if @keeper.heir() is none { :finished } else { :handing_over }
  }
}

// The house when this keeper's time ends, if the plan is kept to and every later summer is fair.
pub fn House.foreseen(self, plan: Plan) -> House {
  var later = copy self
  if later.stage is :working { later.work_year(plan, @weather()) }
  while later.stage is :working { later.work_year(plan.routine(), :fair) }
  later
}

fn House.legacy(self) -> Legacy {
  entries = @entries.filter(entry => @keeper.keeps(entry.year))
  Legacy {
    keeper: @keeper,
    score_found: @legacies.last()?.score_left() else first_score,
    stock: @stock,
    purse: @purse,
    bottles: entries.sum(entry => entry.bottles_sold()),
    racked: @rack.bottles(),
    orders: entries.flat_map(entry => entry.filled),
    wishes: @granted.filter(wish => @keeper.keeps(wish.year)),
  }
}

pub fn House.laurels(self) -> Int {
  @entries.sum(entry => entry.filled.size)
    + @granted.size
    + @legacies.count(it => it.is_well_kept())
}

fn House.take_keys(edit self) {
  @keeper = @keeper.heir() else panic("the last keeper doesn't hand over")
  @stage = :working
}
