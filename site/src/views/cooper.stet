// Choosing an extra cask or a replacement, with a forecast of what it would do.
import icons { Icon }
import widgets/dialog
import ../game
import ../rules/books { Lire }
import ../rules/cask { Cask, Liters, ml_per_liter }
import ../rules/cellar { Cellar }
import ../rules/forecast
import ../rules/grading
import ../rules/house { Move, cask_price, most_casks }
import ../rules/season { Plan, Stock }
import ../rules/woods { Wood }
import ./chart { Chart, Line }
import ./choice { Choice }
import ./words

pub view CooperButton() {
  var is_open = false
  live can_buy = game.house.stage is :working and game.house.has_free_step()

  // Another tab can fill the stairs, or end the keeper's time.
  task close_shop {
    run while not @can_buy

    @is_open = false
  }

  <button class="primary" disabled={not @can_buy} on.click={@is_open = true}>
    <Icon name={icons.hammer}/>
    if game.house.has_free_step() { "Buy a cask" } else { "The stairs are full" }
  </button>
  if @is_open and @can_buy { <Cooper on.close={@is_open = false}/> }
}

view Cooper(on.close) {
  var wood = Wood.cherry
  var liters: Liters = 15
  live cellar = game.house.stock.cellar

  <dialog.Dialog class="paper light" aria-label="The cooper" on.close={on.close()}>
    <h2>"The cooper"</h2>
    <p>
      "The stairs have room for {(most_casks - @cellar.casks.size).with_noun("more cask")}, "
      "and any cask can be replaced later. Large ones make for older vinegar, "
      "and each kind of wood adds up to {grading.most_points_per_wood / 10} points."
    </p>
    <Woods chosen={edit @wood}/>
    <Sizes chosen={@liters} wood={@wood} on.choose={@liters = value}/>
    <p class="placing">{placing(@cellar, @liters)}</p>
    <Comparison changed={with_cask(game.house.stock, @wood, @liters)}/>
    <Payment
      verb="Buy"
      move={:buy_cask(@wood, @liters)}
      price={cask_price(@wood, @liters)}
      on.close={on.close()}
    />
  </dialog.Dialog>
}

pub view ReplaceButton() {
  var is_open = false

  // After another tab's move, the chosen step may have a different cask, or none.
  task close_shop {
    restart on game.current

    @is_open = false
  }

  <button disabled={game.house.stage is not :working} on.click={@is_open = true}>
    <Icon name={icons.replace}/>"Replace a cask"
  </button>
  if @is_open { <Replacement on.close={@is_open = false}/> }
}

view Replacement(on.close) {
  var at: Size = game.house.stock.cellar.foot()
  var wood = Wood.cherry

  // Until a size is chosen, it's that of the old cask.
  var size: Liters? = none

  stock = game.house.stock
  retired = stock.cellar.casks.get(@at) else return
  liters = @size else retired.liters
  changed = with_replacement(stock, @at, @wood, liters)

  <dialog.Dialog class="paper light" aria-label="The cooper" on.close={on.close()}>
    <h2>"The cooper"</h2>
    <p>
      "Choose a cask to replace, then a wood and a size. All its vinegar is poured into the new one."
    </p>
    <Casks chosen={edit @at}/>
    <Woods chosen={edit @wood}/>
    <Sizes chosen={liters} wood={@wood} on.choose={@size = value}/>
    if changed is some(after) {
      place = stock.cellar.place_for_replacement(@at, liters)
      <p class="placing">
        "{standing(after.cellar, @at, place)} {holding(after.cellar.casks[place])}"
      </p>
      if new_oldest(stock, @at, place, after) is some(warning) {
        <p class="alert warning" role="alert">{warning}</p>
      }
    } else {
      <p class="alert danger" role="alert">
        "The {words.cask_name(retired)} holds {words.ml(retired.volume())}, which won't fit in "
        "{liters} L. Choose a larger size."
      </p>
    }
    <Comparison changed={changed}/>
    <Payment
      verb="Replace"
      move={:replace_cask(@at, @wood, liters)}
      price={cask_price(@wood, liters)}
      on.close={on.close()}
    />
  </dialog.Dialog>
}

view Payment(verb: Str, move: Move, price: Lire, on.close) {
  fn pay() {
    game.play(move)
    on.close()
  }

  <footer>
    if price > game.house.purse {
      <p class="danger">"You are {words.lire(price - game.house.purse)} short."</p>
    }
    <button on.click={on.close()}>"Not now"</button>
    <button class="primary" disabled={not game.house.allows(move)} on.click={pay()}>
      "{verb} for {words.lire(price)}"
    </button>
  </footer>
}

view Casks(edit chosen: Size) {
  <fieldset class="choices casks" aria-label="Cask to replace">
    for at, old_cask in game.house.stock.cellar.casks key at {
      <Choice group="cask" value="cask-{at + 1}" is_chosen={@chosen == at} on.choose={@chosen = at}>
        <small>"Cask {at + 1}"</small>
        <b>{words.cask_name(old_cask)}</b>
        <small>{words.ml(old_cask.volume())}</small>
      </Choice>
    }
  </fieldset>
}

view Woods(edit chosen: Wood) {
  <fieldset class="choices woods" aria-label="Wood">
    for wood in Wood.all {
      <Choice group="wood" value={wood.name} is_chosen={@chosen == wood} on.choose={@chosen = wood}>
        <span class="plank wood-{wood.name}"></span>
        <b>{wood.title}</b>
        <em>{wood.taste}</em>
        <small>"+{words.tenths(wood.strength)} points a year"</small>
        <small>"{wood.loss}% evaporates"</small>
      </Choice>
    }
  </fieldset>
}

view Sizes(chosen: Liters, wood: Wood, on.choose: Liters) {
  <fieldset class="choices" aria-label="Size">
    for size in cask.sizes {
      <Choice group="size" value="{size}" is_chosen={chosen == size} on.choose={on.choose(size)}>
        <b>"{size} L"</b>
        <small>{words.lire(cask_price(wood, size))}</small>
      </Choice>
    }
  </fieldset>
}

fn placing(cellar: Cellar, liters: Liters) -> Text {
  at = cellar.place_for(liters)
  if at == 0 {
    return "It will stand at the top, and you'll need to buy {liters} L of must to fill it."
  }

  above = cellar.casks[at - 1]
  place = "It will stand below the {words.cask_name(above)}"
  if above.spare() >= liters * ml_per_liter {
    return "{place} and be filled from it, which pulls younger vinegar down."
  }

  spare = if above.spare() == 0 { "nothing" } else { "only {words.liters(above.spare())}" }
  "{place}, which can spare {spare} for it now. Filling it will pull younger vinegar down."
}

fn with_cask(take stock: Stock, wood: Wood, liters: Liters) -> Stock {
  stock.cellar.set_up(wood, liters)
  stock
}

// It's none if the vinegar won't fit.
fn with_replacement(take stock: Stock, at: Size, wood: Wood, liters: Liters) -> Stock? {
  if not stock.cellar.can_replace(at, liters) { return none }
  stock.cellar.replace(at, wood, liters)
  stock
}

// The old cask was at `at`, and the new one is at `place` in `after`.
fn standing(after: Cellar, at: Size, place: Size) -> Text {
  spot = if place == 0 {
    "at the top"
  } else {
    "below the {words.cask_name(after.casks[place - 1])}"
  }

  if place == at { return "It will stand on the same step, {spot}." }

  way = if place < at { "up" } else { "down" }
  "It will stand {(place - at).abs().with_noun("step")} further {way}, {spot}."
}

fn holding(added: Cask) -> Text {
  spare = if added.spare() == 0 { "nothing" } else { words.ml(added.spare()) }
  "It won't be topped up until the year's work, and has {spare} above its tap."
}

fn new_oldest(before: Stock, at: Size, place: Size, after: Stock) -> Text? {
  foot = before.cellar.foot()
  if (at == foot) == (place == foot) { return none }

  name = if place == foot { "new cask" } else { words.cask_name(after.cellar.casks[foot]) }
  (was, will_be) = (before.taste_oldest().score(), after.taste_oldest().score())
  "The {name} will become the oldest. "
    + "It scores {words.tenths(will_be)}, against {words.tenths(was)} at the foot now."
}

// `changed` is the stock with the new cask, or none if there's no such forecast to draw.
view Comparison(changed: Stock?) {
  live plan = Plan { ..game.plan, tap: none }
  live weather = game.house.weather()
  live before = forecast.scores(game.house.stock, @weather, @plan, @plan)
  live after = changed.map(stock => forecast.scores(stock, @weather, @plan, @plan))

  live lines = {
    (from, last) = (game.house.year(), forecast.years_ahead)
    var drawn = List<Line>()
    if @after is some(scores) {
      drawn.push(Line {
        stroke: :planned,
        label: "With it, the oldest cask scores {words.tenths(scores[last])} in {from + last}",
        from,
        scores,
      })
    }

    drawn.push(Line {
      stroke: :usual,
      label: "Without it, {words.tenths(@before[last])}",
      from,
      scores: @before,
    })

    drawn
  }

  <Chart lines={@lines} aims={[]} width={760}/>
}
