// Choosing a new cask, with a forecast of what it would do.
import icons { Icon }
import widgets/dialog
import ../game
import ../rules/cask { Liters, ml_per_liter }
import ../rules/cellar { Cellar }
import ../rules/forecast
import ../rules/grading
import ../rules/house { cask_price, most_casks }
import ../rules/season { Plan, Stock }
import ../rules/woods { Wood }
import ./chart { Chart, Line }
import ./choice { Choice }
import ./words

pub view CooperButton() {
  var is_open = false
  live can_buy = game.house.stage is :working and game.house.has_free_step()

  // Another tab can fill the stairs, or end the keeper's time.
  task close_shop {
    run while not @can_buy

    @is_open = false
  }

  <button class="primary" disabled={not @can_buy} on.click={@is_open = true}>
    <Icon name={icons.hammer}/>
    if game.house.has_free_step() { "Buy a cask" } else { "The stairs are full" }
  </button>
  if @is_open and @can_buy { <Cooper on.close={@is_open = false}/> }
}

view Cooper(on.close) {
  var wood = Wood.cherry
  var liters: Liters = 15
  live price = cask_price(@wood, @liters)
  live purchase = house.Move.buy_cask(@wood, @liters)
  live cellar = game.house.stock.cellar

  fn buy() {
    game.play(@purchase)
    on.close()
  }

  <dialog.Dialog class="paper light" aria-label="The cooper" on.close={on.close()}>
    <h2>"The cooper"</h2>
    <p>
      "The stairs have room for {(most_casks - @cellar.casks.size).with_noun("more cask")}, "
      "and a cask is kept for good. Large ones make for older vinegar, "
      "and each kind of wood adds up to {grading.most_points_per_wood / 10} points."
    </p>
    <Woods chosen={edit @wood}/>
    <Sizes chosen={edit @liters} wood={@wood}/>
    <p class="placing">{placing(@cellar, @liters)}</p>
    <Comparison wood={@wood} liters={@liters}/>
    <footer>
      if @price > game.house.purse {
        <p class="danger">"You are {words.lire(@price - game.house.purse)} short."</p>
      }
      <button on.click={on.close()}>"Not now"</button>
      <button class="primary" disabled={not game.house.allows(@purchase)} on.click={buy()}>
        "Buy for {words.lire(@price)}"
      </button>
    </footer>
  </dialog.Dialog>
}

view Woods(edit chosen: Wood) {
  <fieldset class="choices woods" aria-label="Wood">
    for wood in Wood.all {
      <Choice group="wood" value={wood.name} is_chosen={@chosen == wood} on.choose={@chosen = wood}>
        <span class="plank wood-{wood.name}"></span>
        <b>{wood.title}</b>
        <em>{wood.taste}</em>
        <small>"+{words.tenths(wood.strength)} points a year"</small>
        <small>"{wood.loss}% evaporates"</small>
      </Choice>
    }
  </fieldset>
}

view Sizes(edit chosen: Liters, wood: Wood) {
  <fieldset class="choices" aria-label="Size">
    for size in cask.sizes {
      <Choice group="size" value="{size}" is_chosen={@chosen == size} on.choose={@chosen = size}>
        <b>"{size} L"</b>
        <small>{words.lire(cask_price(wood, size))}</small>
      </Choice>
    }
  </fieldset>
}

fn placing(cellar: Cellar, liters: Liters) -> Text {
  at = cellar.place_for(liters)
  if at == 0 {
    return "It will stand at the top, and you'll need to buy {liters} L of must to fill it."
  }

  above = cellar.casks[at - 1]
  place = "It will stand below the {words.cask_name(above)}"
  if above.spare() >= liters * ml_per_liter {
    return "{place} and be filled from it, which pulls younger vinegar down."
  }

  spare = if above.spare() == 0 { "nothing" } else { "only {words.liters(above.spare())}" }
  "{place}, which can spare {spare} for it now. Filling it will pull younger vinegar down."
}

fn with_cask(take stock: Stock, wood: Wood, liters: Liters) -> Stock {
  house.set_up_cask(edit stock.cellar, wood, liters)
  stock
}

view Comparison(wood: Wood, liters: Liters) {
  live plan = Plan { ..game.plan, tap: none }
  live weather = game.house.weather()
  live before = forecast.scores(game.house.stock, @weather, @plan, @plan)
  live after = forecast.scores(with_cask(game.house.stock, wood, liters), @weather, @plan, @plan)

  (from, last) = (game.house.year(), forecast.years_ahead)
  lines: List<Line> = [
    Line {
      stroke: :planned,
      label: "With it, the oldest cask scores {words.tenths(@after[last])} in {from + last}",
      from,
      scores: @after,
    },
    Line {
      stroke: :usual,
      label: "Without it, {words.tenths(@before[last])}",
      from,
      scores: @before,
    },
  ]

  <Chart lines={lines} aims={[]} width={760}/>
}
