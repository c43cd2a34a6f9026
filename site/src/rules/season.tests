import ./cask { Liters }
import ./woods { Wood }

test "a year bottles first, and then tops up from the foot of the stairs" {
  plan = Plan { bottles: 30, grapes: :plain, tap: Tap { at: 1, bottles: 5 } }
  expect inherited_stock().chores(plan) == [
    Chore.bottle(3, 3000), :bottle(1, 500), :top_up(3), :top_up(2), :top_up(1), :fill(25, 100_000),
    :rest,
  ]
}

test "the must replaces what was bottled and what evaporated" {
  var stock = inherited_stock()
  made = stock.work_year(Plan { bottles: 30, grapes: :old_vines }, :golden)
  lost = 1800 + 2400 + 1500 + 1050
  expect (made.must, made.evaporated) == (3000 + lost, lost)
  expect stock.stars.last() == 5
}

test "a plan can buy less must than there is room for" {
  var stock = inherited_stock()
  expect stock.work_year(Plan { ..founders_plan, most_must: 4 }, :fair).must == 4000
}

test "a greedy plan gets only the whole bottles that are above the tap" {
  var stock = inherited_stock()
  made = stock.work_year(Plan { bottles: 1000, grapes: :plain, most_must: 0 }, :fair)
  expect made.batches.map(batch => batch.volume()) == [13_950 - 3750]
  expect made.must == 0
}

test "five greedy years can still be tasted thirty years later" {
  var patient = inherited_stock(), greedy = inherited_stock()
  for year in 0..35 {
    _ = patient.work_year(founders_plan, :fair)
    _ = greedy.work_year(Plan { ..founders_plan, bottles: if year < 5 { 100 } else { 45 } }, :fair)
    expect greedy.taste_oldest().score() < patient.taste_oldest().score()
  }
}

test "the same vinegar gets the same grade from either of two casks" {
  var stock = Stock { cellar: Cellar(:oak, 100), stars: [] }
  _ = stock.work_year(Plan { bottles: 0, grapes: :hillside }, :fair)
  stock.cellar.install(:juniper, 10)
  _ = stock.cellar.work(:top_up(1))
  expect stock.taste(0).score() == 20 + 120 + 6
  expect stock.taste(1) == stock.taste(0)
}

type Step = year(Plan, Weather) | new_cask(Wood, Liters)

test "whatever is done, what the years report adds up to what the casks hold" (steps: List<Step>) {
  var stock = Stock { cellar: Cellar(:oak, 60), stars: [] }, expected = 0
  for step in steps {
    match step {
      :new_cask(wood, liters) => stock.cellar.install(wood, liters)
      :year(plan, weather) => {
        made = stock.work_year(plan, weather)
        expect made.batches.all(batch => batch.volume() > 0 and batch.volume() % bottle_ml == 0)
        expected += made.must - made.evaporated - made.batches.sum(batch => batch.volume())
      }
    }

    expect stock.cellar.casks.sum(cask => cask.volume()) == expected
  }
}
