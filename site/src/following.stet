// The harvest that the player is following, which is picked out wherever it is drawn.
import ./game
import ./rules/vinegar { Harvest }

var chosen: Harvest? = none

// Undo can take back the very harvest that was chosen.
pub live harvest = if @chosen is some(wanted) and game.house.stock.cellar.bought.ml_of(wanted) > 0 {
  @chosen
} else {
  none
}

pub fn follow(wanted: Harvest?) { @chosen = wanted }
