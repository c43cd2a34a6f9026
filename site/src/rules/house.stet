// The whole game: a cellar, a purse, and the family that hands them on.
import json { Json }
import ./batches { Batch }
import ./books { Entry, Lire, Sale }
import ./calendar { Year }
import ./cask { Liters, ml_per_liter }
import ./family { Keeper }
import ./grading { Tenths }
import ./grapes { Weather }
import ./hopes { Order, Wish }
import ./house_spec { earned, is_as_promised, is_outcome, is_year_later, unbooked }
import ./legacy { Legacy }
import ./rack { Rack, Trade, bay_price }
import ./rack_spec { drawn_of, racked_of, sold_of, total_racked }
import ./season { Plan, Stock }
import ./vinegar { Harvest }
import ./woods { Wood }
import ./year_promises

pub const most_casks = 8

const first_purse = 600
const first_score: Tenths = season.inherited_stock().taste_oldest().score()

// Between two keepers, the house is `handing_over` until the heir takes the keys.
pub type Stage = working | handing_over | finished | ruined

pub type Years = Int where 1 <= it <= 5

// A cask to replace is named by its place, counted from the top.
pub type Move =
  | work(Plan, Years)
  | buy_cask(Wood, Liters)
  | grant(Wish)
  | take_keys
  | add_room
  | replace_cask(Size, Wood, Liters)

pub Move is Json

// What's paid on the spot. A year's costs go through its books instead.
pub fn Move.price(self) -> Lire {
  match self {
    :buy_cask(wood, liters) | :replace_cask(_, wood, liters) => cask_price(wood, liters)
    :add_room => bay_price
    :grant(wish) => wish.cost
    :work(_, _) | :take_keys => 0
  }
}

pub fn cask_price(wood: Wood, liters: Liters) -> Lire { wood.price * (liters + 20) / 2 }

pub type House {
  pub readonly seed: Int,
  pub readonly stock: Stock,
  pub readonly rack: Rack = Rack(),
  pub readonly purse: Lire = first_purse,
  pub readonly keeper: Keeper = :elvira,
  pub readonly stage: Stage = :working,
  // The routine that was followed last year.
  pub readonly habit: Plan = season.founders_plan,
  pub readonly entries: List<Entry> = [],
  pub readonly granted: List<Wish> = [],
  pub readonly legacies: List<Legacy> = [],
}
  // Whatever is done, the batches in the books gain exactly what is bottled, harvest by harvest.
  claim every method {
    every harvest: Harvest { unbooked(self, harvest) == unbooked(old self, harvest) }
  }
  // Every bottle that's been drawn is in the rack or in exactly one sale, with the contents and the
  // grade that it was bottled with.
  claim every batch: Batch {
    @entries.sum(entry => drawn_of(entry.batches, batch))
      == racked_of(@rack.lots, batch) + @entries.sum(entry => sold_of(entry.sales, batch))
  }
  // The cellar, the rack and the purse that wait for an heir are those that the parent was judged
  // on.
  claim if @stage is :handing_over {
    @legacies.last() is some(left)
      and left.stock == @stock
      and left.racked == total_racked(@rack.lots)
      and left.purse == @purse
  }
  // Each heir is said to have found the oldest cask at the score that the parent is said to have
  // left.
  claim every heir in 1..@legacies.size {
    @legacies[heir].score_found == @legacies[heir - 1].score_left()
  }

pub fn House.new(seed: Int) -> House { House { seed, stock: season.inherited_stock() } }

pub fn House.year(self) -> Year { calendar.year_of(@stock.stars.size) }

pub fn House.weather(self) -> Weather { grapes.weather_in(@year(), @seed) }

// Returns false if the move isn't allowed now. house_spec says what each move promises.
pub fn House.play(edit self, move: Move) -> Bool {
  claim result == old @allows(move)
  claim result or identical(self, old self)
  claim is_as_promised(old self, move, result, self)

  if not @allows(move) { return false }
  @purse -= move.price()
  match move {
    :work(plan, years) => @work(plan, years)
    :buy_cask(wood, liters) => @stock.cellar.set_up(wood, liters)
    :replace_cask(at, wood, liters) => @stock.cellar.replace(at, wood, liters)
    :add_room => @rack.add_bay()
    :grant(wish) => @granted.push(wish)
    :take_keys => @take_keys()
  }

  true
}

pub fn House.allows(self, move: Move) -> Bool {
  can_pay = @stage is :working and move.price() <= @purse
  match move {
    :work(_, _) => @stage is :working
    :buy_cask(_, liters) => can_pay and cask.sizes.has(liters) and @has_free_step()
    :replace_cask(at, _, liters) => {
      can_pay and cask.sizes.has(liters) and @stock.cellar.can_replace(at, liters)
    }
    :add_room => can_pay and @rack.can_grow()
    :grant(wish) => can_pay and @open_wishes().has(wish)
    :take_keys => @stage is :handing_over
  }
}

fn House.take_keys(edit self) {
  @keeper = @keeper.heir() else panic("the last keeper doesn't hand over")
  @stage = :working
}

pub fn House.has_free_step(self) -> Bool { @stock.cellar.casks.size < most_casks }

pub fn House.has_filled(self, order: Order) -> Bool {
  @entries.any(entry => entry.filled.has(order))
}

pub fn House.sales_of(self, batch: Batch) -> List<Sale> {
  @entries.flat_map(entry => entry.sales.filter(sale => sale.batch == batch))
}

pub fn House.open_orders(self) -> List<Order> {
  Order.all.filter(order => hopes.is_open(order.year, @year()) and not @has_filled(order))
}

pub fn House.open_wishes(self) -> List<Wish> {
  Wish.all.filter(wish => hopes.is_open(wish.year, @year()) and not @granted.has(wish))
}

pub data Outcome { stock: Stock, rack: Rack, entry: Entry, purse: Lire }

// What a year would bring. The page shows this beforehand, and `work_year` then makes it so.
pub fn House.outcome_of(self, plan: Plan) -> Outcome {
  claim is_outcome(self, plan, @weather(), result)

  @outcome_in(plan, @weather())
}

fn House.outcome_in(self, plan: Plan, weather: Weather) -> Outcome {
  claim is_outcome(self, plan, weather, result)

  var stock = @stock
  made = stock.work_year(plan.without_rack(), weather)
  drawn = batches.grade_all(made.batches, @stock.stars)
  proof year_promises.the_account_agrees(@stock, plan, made, stock.cellar)
  proof year_promises.batches_come_from_their_casks(@stock, plan, made, stock.cellar)
  prove drawn.map(batch => batch.contents) == made.batches

  var rack = @rack
  Trade { laid_down, sales } = rack.trade(plan, drawn, @stock.oldest_draw(plan), @year())
  entry = Entry {
    year: @year(),
    batches: drawn,
    laid_down,
    sales,
    filled: @open_orders().filter(order => order.is_filled_by(sales)),
    must: made.must,
    evaporated: made.evaporated,
    grapes: (made.must * plan.grapes.price_after(weather)).ceil_div(ml_per_liter),
    household: @keeper.household,
    interest: books.interest_on(@purse),
    oldest: @stock.taste_oldest(),
  }

  Outcome { stock, rack, entry, purse: @purse + entry.balance() }
}

pub fn House.is_ruined_by(self, purse: Lire) -> Bool { purse < -@keeper.credit() }

fn House.work(edit self, plan: Plan, years: Years) {
  proved require @stage is :working
  claim old @entries.size < @entries.size <= old @entries.size + years
  claim (old @entries).is_prefix_of(@entries)
  claim @purse - earned(self) == old @purse - earned(old self)
  claim if years == 1 { is_year_later(old self, plan, old @weather(), self) }

  @work_year(plan, @weather())
  for done in 1..years {
    invariant old @entries.size < @entries.size <= old @entries.size + done
    invariant @purse - earned(self) == old @purse - earned(old self)

    if @stage is :working { @work_year(plan.routine(), @weather()) }
  }
}

fn House.work_year(edit self, plan: Plan, weather: Weather) {
  proved require @stage is :working
  claim is_year_later(old self, plan, weather, self)

  Outcome { stock, rack, entry, purse } = @outcome_in(plan, weather)
  (@stock, @rack, @purse, @habit) = (stock, rack, purse, plan.routine())
  @entries.push(entry)
  if @is_ruined_by(purse) {
    @stage = :ruined
  } else if @year() > @keeper.last_year() {
    @legacies.push(@legacy())
    @stage = if @keeper.heir() is none { :finished } else { :handing_over }
  }
}

// The house when this keeper's time ends, if the plan is kept to and every later summer is fair.
pub fn House.foreseen(self, plan: Plan) -> House {
  var later = copy self
  if later.stage is :working { later.work_year(plan, @weather()) }
  while later.stage is :working { later.work_year(plan.routine(), :fair) }
  later
}

fn House.legacy(self) -> Legacy {
  entries = @entries.filter(entry => @keeper.keeps(entry.year))
  Legacy {
    keeper: @keeper,
    score_found: @legacies.last()?.score_left() else first_score,
    stock: @stock,
    purse: @purse,
    bottles: entries.sum(entry => entry.bottles_sold()),
    racked: @rack.bottles(),
    orders: entries.flat_map(entry => entry.filled),
    wishes: @granted.filter(wish => @keeper.keeps(wish.year)),
  }
}

pub fn House.laurels(self) -> Int {
  @entries.sum(entry => entry.filled.size)
    + @granted.size
    + @legacies.count(it => it.is_well_kept())
}
