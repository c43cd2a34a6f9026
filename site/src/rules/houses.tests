// The houses and plans that the tests of the rules start from.
import ./calendar { Year }
import ./house { House }
import ./saved { Saved }
import ./season { Bottles, Plan }

pub const usual = season.founders_plan

// Any year in which a keeper can be at work.
pub type StartYear = Int where 1901 <= it <= 2000

// The first game's weather, which opens with a fair year, a fine one and hail.
pub const first_seed = Saved {}.seed

pub fn first_house() -> House { House(first_seed) }

// The founder's plan has been followed every year.
pub fn house_in(year: Year, seed: Int = first_seed) -> House {
  var house = House(seed)
  while house.year() < year { expect house.play(:work(usual, 1)) }
  house
}

// The first house, after a year of each plan.
pub fn after(plans: [Plan]) -> House {
  var house = first_house()
  for plan in plans { expect house.play(:work(plan, 1)) }
  house
}

pub fn laying(lay_down: Bottles) -> Plan { Plan { ..usual, lay_down } }
