// Skipping ahead over the years in which there is nothing to decide.
import ./calendar
import ./house { House, Years }
import ./season { Plan }

const longest = 5

// How many years a plan can be kept to before something needs the keeper's attention.
pub fn quiet_years(house: House, plan: Plan) -> Years {
  var later = copy house
  for years in 1..longest {
    had_room = later.rack.free_places() > 0
    _ = later.play(:work(if years == 1 { copy plan } else { plan.routine() }, 1))
    has_new_seal = later.stock.taste_oldest().seal() != house.stock.taste_oldest().seal()
    has_just_filled = had_room and later.rack.free_places() == 0
    if has_new_seal or has_just_filled or needs_attention(later) { return years }
  }

  longest
}

fn needs_attention(house: House) -> Bool {
  house.stage is not :working
    or house.weather() is :hail
    or not house.open_orders().is_empty()
    or not house.open_wishes().is_empty()
    or (house.rack.bottles() > 0 and calendar.is_new_era(house.year()))
    or house.outcome_of(house.habit).purse < 0
}
