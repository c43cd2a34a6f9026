import ./grading
import ./houses { StartYear, first_house, house_in, usual }
import ./players

test "a year's books add up" {
  var house = first_house()
  expect house.weather() == :fair
  expect house.play(:work(usual, 1))

  // 45 bottles at 20 lire, less 11.25 liters of must at 22 lire, and the household.
  expect house.purse == 600 + 900 - 248 - 300
  expect house.year() == 1902
}

test "a younger cask sells for what it holds, and is tapped only in the first of several years" {
  var house = first_house()
  expect house.play(:work(Plan { ..usual, tap: season.Tap { at: 1, bottles: 10 } }, 2))
  expect house.entries.map(entry => entry.sales.map(sale => sale.takings())) == [[900, 60], [900]]
}

test "a new cask is paid for, and filled from the one above" {
  var house = first_house()
  expect house.play(:buy_cask(:cherry, 10))
  expect house.purse == 600 - 270
  expect house.stock.cellar.casks[3..].map(cask => cask.volume()) == [3950, 10_000]
  expect not house.play(:buy_cask(:acacia, 10))
}

test "the stairs hold eight casks" {
  var house = House { ..first_house(), purse: 9999 }
  for _ in 0..4 { expect house.play(:buy_cask(:chestnut, 10)) }
  expect not house.play(:buy_cask(:chestnut, 10))
}

test "work stops after twenty years, until the heir takes the keys" {
  var house = first_house()
  expect not house.play(:take_keys)
  for _ in 0..7 { expect house.play(:work(usual, 3)) }
  expect (house.year(), house.stage) == (1921, Stage.handing_over)
  expect not house.play(:work(usual, 1)) and not house.play(:buy_cask(:chestnut, 10))
  expect house.play(:take_keys)
  expect (house.keeper, house.stage) == (Keeper.tullio, Stage.working)
}

test "a house that sells nothing runs up interest, and is sold by the bank" {
  var house = first_house(), purses = List<Int>()
  while house.play(:work(Plan { bottles: 0, grapes: :plain, most_must: 0 }, 1)) {
    purses.push(house.purse)
  }

  expect purses == [300, 0, -300, -624, -973, -1350, -1758, -2198]
  expect house.stage == :ruined
}

test "the bank lends its limit, and not a lira more" {
  expect not first_house().is_ruined_by(-1800) and first_house().is_ruined_by(-1801)
}

fn fills(house: House, plan: Plan) -> List<Order> { house.outcome_of(plan).entry.filled }

test "an order is filled once, in its own three years, by enough bottles that are good enough" {
  seventy = Plan { ..usual, bottles: 70 }
  expect [1902, 1903, 1905, 1906].map(year => fills(house_in(year), seventy).size) == [0, 1, 1, 0]

  var house = house_in(1903)
  expect fills(house, Plan { ..usual, bottles: 69 }).is_empty()
  expect fills(house, Plan { ..usual, tap: season.Tap { at: 1, bottles: 99 } }).is_empty()
  expect house.play(:work(seventy, 1))
  expect fills(house, seventy).is_empty()
}

test "the bishop's cook wants the taste of cherry, and not just a cherry cask" {
  var late = house_in(1912)
  expect late.play(:buy_cask(:cherry, 10))
  expect fills(late, usual).is_empty()

  var early = house_in(1907)
  expect early.play(:buy_cask(:cherry, 10)) and early.play(:work(Plan { ..usual, bottles: 35 }, 5))
  expect fills(early, usual) == [Order.bishop]
}

test "a wish is granted once, in its own years, and never on credit" {
  expect not house_in(1906).allows(:grant(:roof)) and not house_in(1910).allows(:grant(:roof))
  expect not House { ..house_in(1907), purse: 799 }.allows(:grant(:roof))

  var house = House { ..house_in(1909), purse: 2000 }
  expect house.play(:grant(:roof)) and not house.play(:grant(:roof))
  expect house.purse == 1200
}

test "room costs 600 lire for 60 places, and is never bought on credit" {
  var house = first_house()
  expect house.play(:add_room) and (house.purse, house.rack.room) == (0, 120)
  expect not house.play(:add_room)
  expect not House { ..first_house(), purse: 599 }.allows(:add_room)
}

test "the rack grows to 300 places, and only under a keeper at work" {
  var house = House { ..first_house(), purse: 9999 }
  while house.play(:add_room) {}
  expect (house.purse, house.rack.room) == (9999 - 2400, 300)
  expect not house_in(1921).allows(:add_room)
}

test "the purse that's foreseen has this year's weather, sales and order, and then fair years" {
  var house = first_house()
  expect house.play(:work(Plan { ..usual, lay_down: 20 }, 2)) and house.weather() == :hail
  later = house.foreseen(usual.selling(1901, 20).selling(1902, 5))

  // 1903 leaves 1,800. Seventeen years then make 352, less four lire a bottle in the war's four
  // years, and plus three in the two after it.
  expect later.purse == 1800 + 17 * 352 - 4 * 45 * 4 + 2 * 45 * 3
  expect (later.year(), later.rack.bottles(), later.granted.size) == (1921, 15, 0)
}

test "an order that the routine fills in a later year is foreseen, once" {
  later = first_house().foreseen(Plan { ..usual, bottles: 70 })
  expect later.entries.filter(entry => entry.filled.has(:inn)).map(entry => entry.year) == [1903]
}

fn stairs_of(house: House) -> List<(Int, Wood)> {
  house.stock.cellar.casks.map(it => (Int(it.liters), it.wood))
}

fn level_and_score(house: House, at: Size) -> (Int, Int) {
  (house.stock.cellar.casks[at].volume(), house.stock.taste(at).score())
}

test "a replaced cask's vinegar is as it was, and takes the new wood's taste from then on" {
  var house = first_house()
  expect house.play(:replace_cask(2, :cherry, 25)) and house.purse == 195
  expect stairs_of(house) == [(60, Wood.oak), (40, :chestnut), (25, :cherry), (15, :mulberry)]
  expect level_and_score(house, 2) == (23_500, 464)
  expect grading.years_in(house.stock.cellar.casks[2].contents, :cherry) == 0

  expect house.play(:work(usual, 1)) and house.purse == 547
  expect level_and_score(house, 2) == (23_750, 475)
  expect grading.years_in(house.stock.cellar.casks[2].contents, :cherry) == 10
}

test "a larger cask has its own tap, and is topped up by the year's work" {
  var house = first_house()
  expect house.play(:replace_cask(3, :mulberry, 25)) and house.purse == 600 - 315
  expect level_and_score(house, 3) == (13_950, 556) and house.stock.cellar.casks[3].spare() == 7700

  expect house.play(:work(usual, 1)) and house.purse == 417
  expect house.entries[0].sales.map(it => (it.bottles, it.batch.tasting.seal())) == [(45, :red)]
  expect level_and_score(house, 3) == (23_250, 535)
}

test "a cask that's too small for the vinegar is refused, but a smaller one that holds it isn't" {
  var house = first_house()
  expect not house.play(:replace_cask(3, :chestnut, 10)) and house == first_house()

  // The empty cask at the top can go all the way down, where it has nothing to bottle.
  expect house.play(:buy_cask(:chestnut, 60)) and house.play(:replace_cask(0, :chestnut, 10))
  expect level_and_score(house, 4) == (0, 0)
  expect house.play(:work(usual, 1)) and house.entries[0].sales.is_empty()
  expect level_and_score(house, 4).0 == 9400
}

test "a cask is replaced only by a keeper at work, in the cooper's sizes, and never on credit" {
  move = Move.replace_cask(2, :cherry, 25)
  expect House { ..first_house(), purse: 405 }.allows(move)
  expect not House { ..first_house(), purse: 404 }.allows(move)
  expect not first_house().allows(:replace_cask(2, :cherry, 26))
  expect not first_house().allows(:replace_cask(4, :cherry, 25))

  var house = house_in(1921)
  expect not house.play(move) and house.play(:take_keys) and house.play(move)
}

type Place = Int where 0 <= it <= 8
type SizeNumber = Int where 0 <= it <= 6
type Step = year(Plan) | replace(Place, Wood, SizeNumber)

// The model is written from the rules in README.md, and moves the new cask one step at a time.
test "a replacement agrees with a plain model" (start: StartYear, steps: List<Step>) {
  var house = first_house()
  for move in players.hoarding_moves(start, 2, 0) { expect house.play(move) }
  for step in steps {
    before = copy house
    match step {
      :year(plan) => _ = house.play(:take_keys) or house.play(:work(plan, 1))
      :replace(at, wood, number) => {
        liters = cask.sizes[number]
        (cellar, price) = (before.stock.cellar, wood.price * (liters + 20) / 2)
        fits = at < cellar.casks.size and cellar.casks[at].volume() <= liters * 1000
        is_allowed = fits and before.stage is :working and before.purse >= price
        expect house.play(:replace_cask(at, wood, liters)) == is_allowed
        if not is_allowed {
          expect house == before
          continue
        }

        var stairs = cellar.casks.map(it => (it.liters, it.wood, it.contents)), place = at
        stairs[at] = (liters, wood, cellar.casks[at].contents)
        while place > 0 and stairs[place - 1].0 < liters {
          stairs.swap(place - 1, place)
          place -= 1
        }

        while place + 1 < stairs.size and stairs[place + 1].0 > liters {
          stairs.swap(place, place + 1)
          place += 1
        }

        expect house.stock.cellar.casks.map(it => (it.liters, it.wood, it.contents)) == stairs
        expect house.stock.taste(place) == before.stock.taste(at)
        expect (house.purse, house.year()) == (before.purse - price, before.year())
        expect house.rack == before.rack and house.entries == before.entries
      }
    }
  }
}

// A claim on House gives the score that each heir found, but not Elvira's.
test "Elvira found the oldest cask as the game began, even if she replaced it at once" {
  var house = first_house()
  if each(false, true) {
    expect house.play(:replace_cask(3, :chestnut, 40))
    expect house.play(:replace_cask(3, :chestnut, 25))
    expect house.stock.taste_oldest().score() == 464
  }

  while house.play(:work(Plan { bottles: 45, grapes: :plain }, 5)) {}
  expect house.legacies[0].score_found == 556
}

type CoopersJob = buy(Wood, SizeNumber) | replace(Place, Wood, SizeNumber)

// Each keeper has the cooper in on the first day, and ends with ten years of any plan.
test "each keeper found the oldest cask as it was on the day of the keys, whatever came next" (
  keepers: List<(List<CoopersJob>, Plan)>,
) {
  var house = House { ..first_house(), purse: 1_000_000 }
  for (jobs, late_plan) in keepers {
    found = house.stock.taste_oldest().score()
    for job in jobs {
      _ = house.play(match job {
        :buy(wood, number) => :buy_cask(wood, cask.sizes[number])
        :replace(at, wood, number) => :replace_cask(at, wood, cask.sizes[number])
      })
    }

    for year in 0..20 {
      expect house.play(:work(if year < 10 { usual } else { late_plan }, 1))
    }

    expect house.legacies.last()?.score_found == found
    if not house.play(:take_keys) { return }
  }
}
