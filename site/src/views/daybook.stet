// The paper on which the player plans a year.
import ../game
import ../rules/books
import ../rules/cask { ml_per_liter }
import ../rules/grapes { Vineyard }
import ../rules/lull
import ../rules/season { Plan, Tap, spare_bottles, to_the_brim }
import ./choice { Choice }
import ./reckoning { Reckoning }
import ./routine_slider { Routine, RoutineSlider }
import ./seal { SealTag }
import ./slider { Slider }
import ./words

pub view Daybook() {
  <section class="paper light" aria-label="This year's plan">
    <h2>"Autumn {game.house.year()}"</h2>
    <Draw/>
    <YoungerCask/>
    <Grapes/>
    <Must/>
    <FromRack/>
    <LayDown/>
    <Reckoning/>
    <Proceed/>
  </section>
}

view Draw() {
  live cellar = game.house.stock.cellar
  live draw = Routine {
    asked: game.plan.bottles,
    given: game.house.stock.oldest_draw(game.plan),
    available: spare_bottles(@cellar.casks[@cellar.foot()]),
    last_year: game.house.habit.bottles,
  }

  <RoutineSlider
    label="Bottles from the oldest cask"
    routine={@draw}
    on.slide={game.revise(Plan { ..game.plan, bottles: value })}
  />
  if @draw.is_short() {
    <small>
      "The cask can spare no more this year. "
      "Later years will draw up to {@draw.asked}, unless you change the draw."
    </small>
  }
}

view YoungerCask() {
  live stock = game.house.stock

  fn set_tap(tap: Tap?) { game.revise(Plan { ..game.plan, tap }) }

  <select
    aria-label="Tap a younger cask"
    value={game.plan.tap?.at}
    on.change={set_tap(value.map(at => Tap { at, bottles: 20 }))}
  >
    <option value="">"Tap no younger cask"</option>
    for at in 0..@stock.cellar.foot() {
      <option value="{at}">
        "Also tap the {words.cask_name(@stock.cellar.casks[at])} ({@stock.taste(at).seal().title})"
      </option>
    }
  </select>
  if game.plan.tap is some(tap) and tap.at < @stock.cellar.foot() {
    most = spare_bottles(@stock.cellar.casks[tap.at])
    bottles = min(tap.bottles, most)
    <Slider
      label="Bottles from that cask, this year only"
      amount={bottles}
      most={most}
      reading="{bottles}"
      on.slide={set_tap(Tap { ..tap, bottles: value })}
    />
  }
}

view Grapes() {
  live weather = game.house.weather()

  <fieldset class="choices grapes">
    <legend>"Grapes. "<em class.danger={@weather is :hail}>{@weather.report}</em></legend>
    for vineyard in Vineyard.all {
      stars = vineyard.stars_after(@weather)
      <Choice
        group="grapes"
        value={vineyard.name}
        is_chosen={game.plan.grapes == vineyard}
        on.choose={game.revise(Plan { ..game.plan, grapes: vineyard })}
      >
        <span>{vineyard.title}</span>
        <span class="stars" role="img" aria-label={stars.with_noun("star")}>
          {words.stars(stars)}
        </span>
        <small>"{words.lire(vineyard.price_after(@weather))} a liter"</small>
      </Choice>
    }
  </fieldset>
}

view Must() {
  live room = game.house.outcome_of(Plan { ..game.plan, most_must: to_the_brim }).entry.must
  live most = @room.ceil_div(ml_per_liter)

  // At its far end the slider means "fill it", and so follows any change in the draw.
  <Slider
    label="Must for the top cask"
    amount={min(game.plan.most_must, @most)}
    most={@most}
    reading={words.liters(game.outcome.entry.must)}
    on.slide={game.revise(Plan {
      ..game.plan,
      most_must: if value < @most { value } else { to_the_brim },
    })}
  />
}

view FromRack() {
  if game.house.rack.lots.is_empty() { return }

  <fieldset class="from-rack">
    <legend>"Sell from the rack, this year only"</legend>
    <div class="every-lot">
      <button class="small" on.click={game.revise(game.house.rack.selling_all(game.plan))}>
        "Sell every lot"
      </button>
      <button class="small" on.click={game.revise(Plan { ..game.plan, from_rack: Map() })}>
        "Sell none"
      </button>
    </div>
    <div class="lots">
      for lot in game.house.rack.lots key lot.batch.year {
        (year, seal, sold) = (lot.batch.year, lot.batch.tasting.seal(), lot.sold_by(game.plan))
        <Slider
          label="Bottles to sell from the lot of {year}"
          amount={sold}
          most={lot.bottles}
          reading="{sold} of {lot.bottles}"
          is_compact={true}
          on.slide={game.revise(game.plan.selling(year, value))}
        >
          view caption() {
            "{year} "<SealTag seal={seal}/>" {words.tenths(lot.batch.tasting.score())}, "
            "at {words.lire(books.bottle_price(seal, game.house.year()))}"
          }
        </Slider>
      }
    </div>
  </fieldset>
}

view LayDown() {
  live laying = Routine {
    asked: game.plan.lay_down,
    given: game.outcome.entry.laid_down,
    available: game.house.stock.oldest_draw(game.plan),
    last_year: game.house.habit.lay_down,
  }

  <RoutineSlider
    label="Bottles to lay down"
    routine={@laying}
    on.slide={game.revise(Plan { ..game.plan, lay_down: value })}
  />
  if @laying.is_short() {
    (laid, drawn) = (@laying.given, @laying.available)
    <small class="why">
      if laid == drawn {
        "The oldest cask gives {only(drawn)} this year. "
      } else {
        "The rack has room for {only(laid)}, so {(drawn - laid).with_noun("bottle")} will be sold. "
      }
      "Later years will lay down up to {@laying.asked}."
    </small>
  }
}

fn only(count: Int) -> Text {
  if count == 0 { "none" } else { "only {count}" }
}

view Proceed() {
  live years = lull.quiet_years(game.house, game.plan)

  <div class="proceed">
    <button class="primary" on.click={game.play(:work(game.plan, 1))}>"Work the year"</button>
    <button
      disabled={@years == 1}
      data-tip="Keeps to this draw, vineyard and laying down until something needs you"
      on.click={game.play(:work(game.plan, @years))}
    >
      if @years == 1 { "Work on" } else { "Work on to {game.house.year() + @years}" }
    </button>
  </div>
}
