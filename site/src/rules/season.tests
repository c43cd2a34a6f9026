import ./cask { Liters }
import ./grading { Tenths }
import ./woods { Wood }

test "a year bottles first, and then tops up from the foot of the stairs" {
  plan = Plan { bottles: 30, grapes: :plain, tap: Tap { at: 1, bottles: 5 } }
  expect inherited_stock().chores(plan) == [
    Chore.bottle(3, 3000), :bottle(1, 500), :top_up(3), :top_up(2), :top_up(1), :fill(25, 100_000),
    :rest,
  ]
}

test "the must replaces what was bottled and what evaporated" {
  var stock = inherited_stock()
  made = stock.work_year(Plan { bottles: 30, grapes: :old_vines }, :golden)
  lost = 1800 + 2400 + 1500 + 1050
  expect (made.must, made.evaporated) == (3000 + lost, lost)
  expect stock.stars.last() == 5
}

test "a plan can buy less must than there is room for" {
  var stock = inherited_stock()
  expect stock.work_year(Plan { ..founders_plan, most_must: 4 }, :fair).must == 4000
}

test "a greedy plan gets only the whole bottles that are above the tap" {
  var stock = inherited_stock()
  made = stock.work_year(Plan { bottles: 1000, grapes: :plain, most_must: 0 }, :fair)
  expect made.batches.map(batch => batch.volume()) == [13_950 - 3750]
  expect made.must == 0
}

// How far the oldest cask's score is behind where the founder's plan would have left it, after each
// of `years`. The first `greedy_years` of those sell 100 bottles in place of 45.
fn gaps(start: Stock, greedy_years: Int, years: Int) -> List<Tenths> {
  var patient = copy start, greedy = copy start, found = List<Tenths>()
  for year in 0..years {
    _ = patient.work_year(founders_plan, :fair)
    bottles = if year < greedy_years { 100 } else { 45 }
    _ = greedy.work_year(Plan { ..founders_plan, bottles }, :fair)
    found.push(patient.taste_oldest().score() - greedy.taste_oldest().score())
  }

  found
}

// The gaps in these three tests were recorded from runs, and README.md quotes them.
test "five greedy years cost ten points, which take some twenty years to win back" {
  found = gaps(inherited_stock(), 5, 35)
  expect found.all(gap => gap > 0)
  expect [0, 5, 10, 15, 20, 25, 30].map(later => found[4 + later]) == [103, 61, 37, 19, 9, 4, 2]
}

test "a greedy keeper's cellar is still behind when the heir's twenty years are over" {
  found = gaps(inherited_stock(), 20, 50)
  expect [0, 10, 20, 30].map(later => found[19 + later]) == [154, 52, 12, 1]
}

test "eight casks soften five greedy years, but take longer to forget them" {
  var deep = inherited_stock()
  deep.cellar.install(:cherry, 15)
  deep.cellar.install(:juniper, 60)
  deep.cellar.install(:acacia, 100)
  deep.cellar.install(:oak, 100)
  for _ in 0..60 { _ = deep.work_year(founders_plan, :fair) }

  found = gaps(deep, 5, 35)
  expect [0, 10, 20, 30].map(later => found[4 + later]) == [45, 22, 13, 5]
}

test "the same vinegar gets the same grade from either of two casks" {
  var stock = Stock { cellar: Cellar(:oak, 100), stars: [] }
  _ = stock.work_year(Plan { bottles: 0, grapes: :hillside }, :fair)
  stock.cellar.install(:juniper, 10)
  _ = stock.cellar.work(:top_up(1))
  expect stock.taste(0).score() == 20 + 120 + 6
  expect stock.taste(1) == stock.taste(0)
}

type Step = year(Plan, Weather) | new_cask(Wood, Liters)

test "whatever is done, what the years report adds up to what the casks hold" (steps: List<Step>) {
  var stock = Stock { cellar: Cellar(:oak, 60), stars: [] }, expected = 0
  for step in steps {
    match step {
      :new_cask(wood, liters) => stock.cellar.install(wood, liters)
      :year(plan, weather) => {
        made = stock.work_year(plan, weather)
        expect made.batches.all(batch => batch.volume() > 0 and batch.volume() % bottle_ml == 0)
        expected += made.must - made.evaporated - made.batches.sum(batch => batch.volume())
      }
    }

    expect stock.cellar.casks.sum(cask => cask.volume()) == expected
  }
}

test "the year that's shown is the year that's worked, to the milliliter" (plans: List<Plan>) {
  var stock = inherited_stock()
  for plan in plans {
    shown = stock.rehearse(plan)
    made = stock.work_year(plan, :fair)
    expect shown.last()?.cellar == stock.cellar
    expect shown[..made.batches.size].map(pour => pour.moved) == made.batches
  }
}

// README.md quotes this among its limits.
test "rounding keeps the last milliliters of the oldest harvest in the casks" {
  var stock = inherited_stock(), held = List<Int>()
  for year in 1..=100 {
    _ = stock.work_year(founders_plan, :fair)
    if year % 20 == 0 { held.push(stock.cellar.held(0)) }
  }

  expect held == [53, 8, 8, 8, 8]
}
