import ./house { House }
import ./houses { first_house, usual }
import ./players
import ./season { Bottles, Plan, Tap }

fn after_twenty_years(bottles: Bottles, last_year: Plan) -> Legacy {
  var house = first_house()
  for _ in 0..19 {
    _ = house.play(:work(Plan { bottles, grapes: :hillside }, 1))
  }

  _ = house.play(:work(last_year, 1))
  house.legacies[0]
}

const sparing = Plan { bottles: 30, grapes: :hillside }

test "a keeper who sells sparingly earns the cellar's laurel" {
  left = after_twenty_years(30, sparing)
  expect (left.name(), left.laurels(), left.bottles) == ("Elvira the Austere", 1, 600)
  expect not Legacy { ..left, purse: -1 }.is_well_kept()
}

test "stripping the upper casks loses that laurel, however good the oldest is" {
  left = after_twenty_years(30, Plan {
    bottles: 0,
    grapes: :plain,
    most_must: 0,
    tap: Tap { at: 0, bottles: 400 },
  })

  expect left.score_left() >= Keeper.elvira.aim and not left.is_well_kept()
}

// One 10 L cask of three-star vinegar that has touched no wood. At 28 years, it scores just 60.
fn one_cask_left(ml: Size, years: Size, purse: Lire) -> Legacy {
  var cellar = Cellar(:oak, 10)
  _ = cellar.work(:fill(0, ml))
  stock = Stock { cellar, stars: List.filled(years, 3) }
  Legacy {
    keeper: :elvira,
    score_found: 556,
    stock,
    purse,
    bottles: 0,
    racked: 0,
    orders: [],
    wishes: [],
  }
}

test "the cellar's laurel needs the aim, three quarters and no debt, and no more than that" {
  expect one_cask_left(7500, 28, 0).score_left() == 600
  expect one_cask_left(7500, 28, 0).is_well_kept()
  expect not one_cask_left(7499, 28, 0).is_well_kept()
  expect not one_cask_left(7500, 27, 0).is_well_kept()
  expect not one_cask_left(7500, 28, -1).is_well_kept()

  // The rack makes up for neither vinegar nor money.
  expect not Legacy { ..one_cask_left(7499, 28, 0), racked: 300 }.is_well_kept()
  expect not Legacy { ..one_cask_left(7500, 28, -1), racked: 300 }.is_well_kept()
}

expect Keeper.all.map(keeper => keeper.aim) == [600, 700, 800, 850, 910]

expect after_twenty_years(100, sparing).name() == "Elvira the Thirsty"

test "a careful player lasts the century, whatever the weather" {
  seed = each(1..=6)
  var house = House(seed)
  for move in players.careful_moves(seed, 2001) { expect house.play(move) }
  expect house.stage == :finished and house.legacies.size == 5
  expect house.laurels() == house.legacies.sum(it => it.laurels())

  // These were recorded from a run, so that any change to the game's balance is noticed.
  expect house.laurels() == [18, 21, 19, 18, 15, 18][seed - 1]
}

test "a family that never changes the founder's ways is ruined in the end" {
  var house = first_house()
  while house.play(:work(usual, 5)) or house.play(:take_keys) {}
  expect house.stage == :ruined and house.year() > 1950
}
