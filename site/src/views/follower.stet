// Under the stairs, the choice of a harvest to follow, and how much of it remains.
import ../following
import ../game
import ../rules/calendar
import ./words

pub view Follower() {
  live stock = game.house.stock

  <select
    aria-label="Follow a harvest"
    value={following.harvest}
    on.change={following.follow(value)}
  >
    <option value="">
      if following.harvest is none { "Follow a harvest…" } else { "Stop following" }
    </option>
    for harvest in 0..@stock.stars.size {
      if @stock.cellar.bought.ml_of(harvest) == 0 { continue }
      <option value="{harvest}">"Harvest of {calendar.year_of(harvest)}"</option>
    }
  </select>
  if following.harvest is some(harvest) {
    (held, bought) = (@stock.cellar.held(harvest), @stock.cellar.bought.ml_of(harvest))
    <p class="remainder">"{words.ml(held)} of {bought.with_commas()} remains"</p>
  }
}
