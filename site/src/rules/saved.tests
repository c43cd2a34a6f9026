// Each game in saves/ is a fixed save, beside a record of the house that it loaded as when it was
// saved. If a test here fails, then people's saved games have changed too. So mend the rules, and
// don't record the house again.
import json
import ./books { Entry }
import ./cask
import ./grading { Seal }
import ./grapes { Vineyard }
import ./hopes { Order, Wish }
import ./house { cask_price }
import ./vinegar { Vinegar }
import ./woods { Wood }

const century: Str = embed "saves/century.json"
const racked: Str = embed "saves/racked.json"
const replaced: Str = embed "saves/replaced.json"
const ruined: Str = embed "saves/ruined.json"
const unfinished: Str = embed "saves/unfinished.json"

const century_record: Str = embed "saves/century.txt"
const racked_record: Str = embed "saves/racked.txt"
const replaced_record: Str = embed "saves/replaced.txt"
const ruined_record: Str = embed "saves/ruined.txt"
const unfinished_record: Str = embed "saves/unfinished.txt"

fn load(save: Str) -> Saved { read_save(save) else panic("a fixed save can be read") }

fn spaced(numbers: [Int]) -> Text { numbers.map(number => "{number}").join(" ") }

fn describe_vinegar(blend: Vinegar) -> Text {
  harvests = spaced(blend.harvests.map(ml => Int(ml)))
  "harvests {harvests}; woods {spaced(Wood.all.map(wood => Int(blend.ml_years_in(wood))))}"
}

fn describe_year(entry: Entry) -> Text {
  sales =
    entry.sales.map(sale => "{sale.bottles} at {sale.batch.tasting.score()} for {sale.takings()}")
  orders = entry.filled.map(order => "{order.name}")
  rest = "must {entry.must}, air {entry.evaporated}, balance {entry.balance()}"
  "{entry.year}: {(sales + orders + [rest]).join(", ")}"
}

fn describe(house: House) -> List<Text> {
  cellar = house.stock.cellar
  var lines: List<Text> = [
    "{house.keeper.title}, {house.stage.name} in {house.year()}, with {house.purse} lire",
    "laurels: {house.laurels()}",
    "habit: {house.habit.bottles} bottles, {house.habit.grapes.name}",
    "stars: {spaced(house.stock.stars.map(stars => Int(stars)))}",
    "bottled: {describe_vinegar(cellar.bottled)}",
    "evaporated: {describe_vinegar(cellar.evaporated)}",
  ]
  lines += cellar.casks.map(it => "{it.liters} L {it.wood.name}: {describe_vinegar(it.contents)}")
  lines += house.granted.map(wish => "granted {wish.name}")
  lines += house.legacies.map(it => "{it.name()} left {it.score_left()}, and {it.purse} lire")
  lines + house.entries.map(describe_year)
}

// It goes a line at a time, so that a failure shows the first line that differs.
fn expect_as_recorded(found: [Text], record: Str) {
  for i, line in record.lines() { expect found.get(i) == line }
  expect found.size == record.lines().size
}

test "a fixed save from before the rack loads as the house that it always has" {
  (save, record) =
    each((century, century_record), (ruined, ruined_record), (unfinished, unfinished_record))
  house = load(save).replay().house
  expect house.rack.lots.is_empty() and house.rack.room == 60 and house.habit.lay_down == 0
  expect_as_recorded(describe(house), record)
}

fn describe_rack(house: House) -> List<Text> {
  var lines: List<Text> = ["room for {house.rack.room}, laying down {house.habit.lay_down} a year"]
  lines += house.legacies.map(it => "{it.name()} sold {it.bottles}, and left {it.racked}")
  lines + house.rack.lots.map(lot => {
    "{lot.bottles} of {lot.batch.year} at {lot.batch.tasting.score()}: {describe_vinegar(lot.batch.contents)}"
  })
}

test "a fixed save that uses the rack loads as the house that it always has" {
  Replay { house, refused } = load(racked).replay()
  expect refused == 0
  expect_as_recorded(describe(house) + describe_rack(house), racked_record)
}

test "a fixed save that replaces casks loads as the house that it always has" {
  Replay { house, refused } = load(replaced).replay()
  expect refused == 0
  expect_as_recorded(describe(house) + describe_rack(house), replaced_record)
}

test "the fixed saves have no refused move, and use every wood, size, grape, seal and hope" {
  var houses = List<House>(), moves = List<Move>()
  for save in [century, ruined, unfinished] {
    game = load(save)
    var house = House(game.seed)
    for move in game.moves { expect house.play(move) }
    houses.push(house)
    moves += game.moves
  }

  for wood in Wood.all {
    expect moves.any(move => move is :buy_cask(it, _) and it == wood)
  }

  for size in cask.sizes {
    expect moves.any(move => move is :buy_cask(_, it) and it == size)
  }

  for grapes in Vineyard.all {
    expect moves.any(move => move is :work(it, _) and it.grapes == grapes)
  }

  for wish in Wish.all { expect moves.has(:grant(wish)) }
  for order in Order.all { expect houses.any(house => house.has_filled(order)) }

  sales = houses.flat_map(house => house.entries).flat_map(entry => entry.sales)
  for seal in Seal.all { expect sales.any(sale => sale.batch.tasting.seal() == seal) }
}

// A search found these moves. They have the weather of everyone's first game.
const every_laurel: Str = embed "saves/every_laurel.json"

test "all twenty-five laurels can be won in one game" {
  game = load(every_laurel)
  Replay { house, refused } = game.replay()
  expect (game.seed, refused, house.stage, house.laurels()) == (first_seed, 0, :finished, 25)
}

test "a save gets a cask only in a size that the cooper makes" {
  var made = List<Int>()
  for liters in 10..=100 {
    house = Saved { moves: [:buy_cask(:chestnut, liters)] }.replay().house
    if house != House(first_seed) { made.push(liters) }
  }

  expect made == [10, 15, 25, 40, 60, 80, 100]
}

// The casks that the cooper has taken away.
fn retired_in(game: Saved) -> List<cask.Cask> {
  var house = House(game.seed), retired = List<cask.Cask>()
  for move in game.moves {
    casks = copy house.stock.cellar.casks
    if house.play(move) and move is :replace_cask(at, _, _) { retired.push(casks[at]) }
  }

  retired
}

// A game is short unless it's played well, so these moves carry on from partway through a good one.
type Opening = Int where 0 <= it <= 117

test "any moves leave a house that keeps the game's rules, and that loads again" (
  opening: Opening,
  moves: List<Move>,
) {
  var game = load(century)
  game.moves = game.moves[..opening] + moves
  expect read_save(json.encode(game)) == game

  house = game.replay().house
  casks = house.stock.cellar.casks
  expect casks.size <= 8 and casks.all(it => cask.sizes.has(it.liters))
  expect house.entries.map(entry => entry.year)
    == List.filled_by(house.year() - 1901, i => 1901 + i)
  expect house.year() <= 2001
  if house.stage is :working { expect Int(house.keeper) == (house.year() - 1901) / 20 }
  expect (house.stage is :ruined) == (house.purse < -6 * house.keeper.household)

  // No hope is met twice.
  orders = house.entries.flat_map(entry => entry.filled)
  expect Set.of(orders).size == orders.size and Set.of(house.granted).size == house.granted.size

  // The purse has what the books say, less what went on casks, wishes and room.
  price_of_all = (casks + retired_in(game)).sum(it => cask_price(it.wood, it.liters))
  price_of_inherited = 880 + 300 + 225 + 245
  spent = price_of_all - price_of_inherited + house.granted.sum(wish => wish.cost)
  on_room = (house.rack.room - 60) * 10
  expect house.purse == 600 + house.entries.sum(entry => entry.balance()) - spent - on_room
}

test "a name is refused in a place where the game never writes one" {
  move = each(
    `{"take_keys":{"strange":0}}`,
    `{"grant":{"roof":{"strange":0}}}`,
    `{"buy_cask":["oak",10,{"strange":0}]}`,
    `{"work":[{"bottles":45,"grapes":"plain","from_rack":{"strange":0}},1]}`,
    `{"work":[{"bottles":45,"grapes":"plain","seed":4},1]}`,
    `{"work":[{"bottles":45,"grapes":"plain","Lay_down":4},1]}`,
  )
  expect read_save(`{"seed":4,"moves":["take_keys"]}`) is not none
  expect read_save(`{"seed":4,"moves":[` + move + "]}") is none
}
