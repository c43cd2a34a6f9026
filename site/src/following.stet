// The harvest that the player is following, which is picked out wherever it is drawn.
import ./game
import ./rules/vinegar { Harvest }

var chosen: Harvest? = none

// Undo can take back the very harvest that was chosen.
pub live harvest = if @chosen is some(wanted) and game.house.stock.cellar.bought.ml_of(wanted) > 0 {
  @chosen
} else {
  none
}

// Otherwise it would be followed again as soon as its year was worked.
task forget_lost_harvest {
  run while @harvest is none

  @chosen = none
}

pub fn follow(wanted: Harvest?) { @chosen = wanted }
