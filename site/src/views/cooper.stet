// The cooper's two shops, for an extra cask and for a replacement, and then the parts that they
// share.
import icons { Icon }
import widgets/dialog
import ../game
import ../rules/cask { Liters, ml_per_liter }
import ../rules/cellar { Cellar }
import ../rules/forecast
import ../rules/grading
import ../rules/house { Move, cask_price, most_casks }
import ../rules/season { Stock }
import ../rules/woods { Wood }
import ./chart { Chart, Line }
import ./choice { Choice }
import ./while_chosen { WhileChosen }
import ./words

pub view BuyButton() {
  var is_open = false
  live can_buy = game.house.stage is :working and game.house.has_free_step()

  // A wood and a size suit any cellar, so this shop stays open after another tab's move, unless
  // that fills the stairs or ends the keeper's time.
  task close_when_none_can_be_bought {
    run while not @can_buy

    @is_open = false
  }

  <button class="primary" disabled={not @can_buy} on.click={@is_open = true}>
    <Icon name={icons.hammer}/>
    if game.house.has_free_step() { "Buy a cask" } else { "The stairs are full" }
  </button>
  if @is_open and @can_buy { <BuyShop on.close={@is_open = false}/> }
}

view BuyShop(on.close) {
  var wood = Wood.cherry
  var liters: Liters = 15

  stock = game.house.stock

  <Shop
    verb="Buy"
    move={:buy_cask(@wood, @liters)}
    changed={with_extra(stock, @wood, @liters)}
    on.close={on.close()}
  >
    <p>
      "The stairs have room for {(most_casks - stock.cellar.casks.size).with_noun("more cask")}, "
      "and any cask can be replaced later. Large ones make for older vinegar, "
      "and each kind of wood adds up to {grading.most_points_per_wood / 10} points."
    </p>
    <Woods chosen={edit @wood}/>
    <Sizes chosen={@liters} wood={@wood} on.choose={@liters = value}/>
    <p class="placing">{placing_of_extra(stock.cellar, @liters)}</p>
  </Shop>
}

fn with_extra(take stock: Stock, wood: Wood, liters: Liters) -> Stock {
  stock.cellar.set_up(wood, liters)
  stock
}

fn placing_of_extra(before: Cellar, liters: Liters) -> Text {
  place = before.place_for(liters)
  stands = "It will stand {spot(before, place)}"
  if place == 0 {
    return "{stands}, and you'll need to buy {liters} L of must to fill it."
  }

  above = before.casks[place - 1]
  if above.spare() >= liters * ml_per_liter {
    return "{stands} and be filled from it, which pulls younger vinegar down."
  }

  spare = if above.spare() == 0 { "nothing" } else { "only {words.liters(above.spare())}" }
  "{stands}, which can spare {spare} for it now. Filling it will pull younger vinegar down."
}

pub view ReplaceButton() {
  // This shop is about the cask on one step, so any move in another tab closes it.
  var chosen: Size? = none

  <button
    disabled={game.house.stage is not :working}
    on.click={@chosen = game.house.stock.cellar.foot()}
  >
    <Icon name={icons.replace}/>"Replace a cask"
  </button>
  <WhileChosen chosen={edit @chosen}>
    view sheet(at) {
      <ReplaceShop at={at} on.choose={@chosen = value} on.close={@chosen = none}/>
    }
  </WhileChosen>
}

view ReplaceShop(at: Size, on.choose: Size, on.close) {
  var wood = Wood.cherry

  // Until a size is chosen, it's that of the old cask.
  var size: Liters? = none

  stock = game.house.stock
  retired = stock.cellar.casks.get(at) else return
  liters = @size else retired.liters
  changed = with_replacement(stock, at, @wood, liters)

  <Shop
    verb="Replace"
    move={:replace_cask(at, @wood, liters)}
    changed={changed}
    on.close={on.close()}
  >
    <p>
      "Choose a cask to replace, then a wood and a size. All its vinegar is poured into the new one."
    </p>
    <Casks chosen={at} on.choose={on.choose(value)}/>
    <Woods chosen={edit @wood}/>
    <Sizes chosen={liters} wood={@wood} on.choose={@size = value}/>
    if changed is some(after) {
      place = stock.cellar.place_for_replacement(at, liters)
      <p class="placing">{placing_of_replacement(after.cellar, at, place)}</p>
      if new_oldest(stock, at, place, after) is some(warning) {
        <p class="alert warning" role="alert">{warning}</p>
      }
    } else {
      <p class="alert danger" role="alert">
        "The {words.cask_name(retired)} holds {words.ml(retired.volume())}, which won't fit in "
        "{liters} L. Choose a larger size."
      </p>
    }
  </Shop>
}

// It's none if the vinegar won't fit.
fn with_replacement(take stock: Stock, at: Size, wood: Wood, liters: Liters) -> Stock? {
  if not stock.cellar.can_replace(at, liters) { return none }
  stock.cellar.replace(at, wood, liters)
  stock
}

// The old cask was at `at`, and the new one is at `place` in `after`.
fn placing_of_replacement(after: Cellar, at: Size, place: Size) -> Text {
  way = if place < at { "up" } else { "down" }
  step = if place == at {
    "on the same step"
  } else {
    "{(place - at).abs().with_noun("step")} further {way}"
  }

  added = after.casks[place]
  spare = if added.spare() == 0 { "nothing" } else { words.ml(added.spare()) }
  "It will stand {step}, {spot(after, place)}. "
    + "It won't be topped up until the year's work, and has {spare} above its tap."
}

fn new_oldest(before: Stock, at: Size, place: Size, after: Stock) -> Text? {
  foot = before.cellar.foot()
  if (at == foot) == (place == foot) { return none }

  name = if place == foot { "new cask" } else { words.cask_name(after.cellar.casks[foot]) }
  (was, will_be) = (before.taste_oldest().score(), after.taste_oldest().score())
  "The {name} will become the oldest. "
    + "It scores {words.tenths(will_be)}, against {words.tenths(was)} at the foot now."
}

// `changed` is the stock with the new cask, or none if there's no such forecast to draw.
view Shop(verb: Str, move: Move, changed: Stock?, on.close, children: view()) {
  <dialog.Dialog class="paper light" aria-label="The cooper" on.close={on.close()}>
    <h2>"The cooper"</h2>
    children()
    <Comparison changed={changed}/>
    <Payment verb={verb} move={move} on.close={on.close()}/>
  </dialog.Dialog>
}

fn spot(cellar: Cellar, place: Size) -> Text {
  if place == 0 { "at the top" } else { "below the {words.cask_name(cellar.casks[place - 1])}" }
}

view Casks(chosen: Size, on.choose: Size) {
  <fieldset class="choices casks" aria-label="Cask to replace">
    for at, old_cask in game.house.stock.cellar.casks key at {
      <Choice group="cask" value="cask-{at + 1}" is_chosen={chosen == at} on.choose={on.choose(at)}>
        <small>"Cask {at + 1}"</small>
        <b>{words.cask_name(old_cask)}</b>
        <small>{words.ml(old_cask.volume())}</small>
      </Choice>
    }
  </fieldset>
}

view Woods(edit chosen: Wood) {
  <fieldset class="choices woods" aria-label="Wood">
    for wood in Wood.all {
      <Choice group="wood" value={wood.name} is_chosen={@chosen == wood} on.choose={@chosen = wood}>
        <span class="plank wood-{wood.name}"></span>
        <b>{wood.title}</b>
        <em>{wood.taste}</em>
        <small>"+{words.tenths(wood.strength)} points a year"</small>
        <small>"{wood.loss}% evaporates"</small>
      </Choice>
    }
  </fieldset>
}

view Sizes(chosen: Liters, wood: Wood, on.choose: Liters) {
  <fieldset class="choices" aria-label="Size">
    for size in cask.sizes {
      <Choice group="size" value="{size}" is_chosen={chosen == size} on.choose={on.choose(size)}>
        <b>"{size} L"</b>
        <small>{words.lire(cask_price(wood, size))}</small>
      </Choice>
    }
  </fieldset>
}

view Comparison(changed: Stock?) {
  // Paying takes the tap out of the plan. Both lines leave it out, so that they differ only by the
  // cask.
  live plan = game.without_tap(game.plan)
  live weather = game.house.weather()
  live before = forecast.scores(game.house.stock, @weather, @plan, @plan)
  live after = changed.map(stock => forecast.scores(stock, @weather, @plan, @plan))

  live lines = {
    (from, last) = (game.house.year(), forecast.years_ahead)
    var drawn = List<Line>()
    if @after is some(scores) {
      drawn.push(Line {
        stroke: :planned,
        label: "With it, the oldest cask scores {words.tenths(scores[last])} in {from + last}",
        from,
        scores,
      })
    }

    drawn.push(Line {
      stroke: :usual,
      label: "Without it, {words.tenths(@before[last])}",
      from,
      scores: @before,
    })

    drawn
  }

  <Chart lines={@lines} aims={[]} width={760}/>
}

view Payment(verb: Str, move: Move, on.close) {
  fn pay() {
    game.play(move)
    on.close()
  }

  price = move.price()

  <footer>
    if price > game.house.purse {
      <p class="danger">"You are {words.lire(price - game.house.purse)} short."</p>
    }
    <button on.click={on.close()}>"Not now"</button>
    <button class="primary" disabled={not game.house.allows(move)} on.click={pay()}>
      "{verb} for {words.lire(price)}"
    </button>
  </footer>
}
