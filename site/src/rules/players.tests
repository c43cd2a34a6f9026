// A scripted player, for the tests that need a whole century.
import ./cask { Liters }
import ./grapes { Vineyard }
import ./hopes { Wish }
import ./house { House, Move, cask_price }
import ./houses { first_house }
import ./season { Bottles, Plan, Tap }
import ./woods { Wood }

const shopping_list: List<(Wood, Liters)> = [
  (:cherry, 15), (:acacia, 100), (:juniper, 60), (:oak, 100),
]

// The moves of a player who saves for the family, builds up the cellar and then sells sparingly.
pub fn careful_moves(seed: Int, until: Int) -> List<Move> {
  var house = House(seed), moves = List<Move>()
  while house.year() < until {
    move = careful_move(house)
    if not house.play(move) { break }
    moves.push(move)
  }

  moves
}

fn careful_move(house: House) -> Move {
  var choices: List<Move> = [:take_keys]
  for wish in house.open_wishes() { choices.push(:grant(wish)) }
  if shopping_list.get(house.stock.cellar.casks.size - 4) is some((wood, liters)) {
    soon =
      Wish.all.filter(wish => (wish.year - house.year()).abs() <= 2 and not house.granted.has(wish))
    if house.purse - soon.sum(wish => wish.cost) >= cask_price(wood, liters) + liters * 20 {
      choices.push(:buy_cask(wood, liters))
    }
  }

  choices.first_where(move => house.allows(move)) else :work(careful_plan(house), 1)
}

fn careful_plan(house: House) -> Plan {
  vineyard = if house.year() < 1935 or house.purse < 0 {
    Vineyard.hillside
  } else {
    Vineyard.old_vines
  }

  routine = Plan {
    bottles: if house.year() < 1975 { 45 } else { 22 },
    grapes: vineyard,
    most_must: if house.weather() is :hail { 0 } else { season.to_the_brim },
  }

  order = house.open_orders().first() else return routine
  for at in 0..house.stock.cellar.foot() {
    bottles = min(order.bottles, 70)
    plan = Plan { ..routine, bottles, tap: Tap { at, bottles: order.bottles - bottles } }
    if not house.outcome_of(plan).entry.filled.is_empty() { return plan }
  }

  routine
}

// The careful player, who also lays down `lay_down` more bottles a year and sells `sell` from every
// lot. Room for them is bought as it's needed, and the family goes without its wishes.
pub fn hoarding_moves(until: Int, lay_down: Bottles, sell: Bottles) -> List<Move> {
  var house = first_house(), moves = List<Move>()
  while house.year() < until {
    move = match careful_move(house) {
      _ if house.rack.free_places() < lay_down and house.allows(:add_room) => Move.add_room
      :work(_, _) | :grant(_) => {
        plan = careful_plan(house)
        from_rack = Map.of(house.rack.lots, lot => (lot.batch.year, sell))
        Move.work(Plan { ..plan, bottles: plan.bottles + lay_down, lay_down, from_rack }, 1)
      }
      other => other
    }

    if not house.play(move) { break }
    moves.push(move)
  }

  moves
}
