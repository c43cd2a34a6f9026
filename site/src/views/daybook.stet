// The paper on which the player plans a year.
import ../game
import ../rules/books
import ../rules/cask { ml_per_liter }
import ../rules/grapes { Vineyard }
import ../rules/lull
import ../rules/season { Plan, Tap, bottles_in, to_the_brim }
import ./choice { Choice }
import ./reckoning { Reckoning }
import ./seal { SealTag }
import ./track { Track }
import ./words

pub view Daybook() {
  <section class="paper light" aria-label="This year's plan">
    <h2>"Autumn {game.house.year()}"</h2>
    <Draw/>
    <YoungerCask/>
    <Grapes/>
    <Must/>
    <FromRack/>
    <LayDown/>
    <Reckoning/>
    <Proceed/>
  </section>
}

view Draw() {
  live cellar = game.house.stock.cellar
  live most = bottles_in(@cellar.casks[@cellar.foot()])
  live bottles = game.house.stock.oldest_draw(game.plan)
  live is_short = @bottles < game.plan.bottles

  <RoutineSlider
    label="Bottles from the oldest cask"
    asked={game.plan.bottles}
    usual={game.house.habit.bottles}
    available={@most}
    reading={if @is_short { "{@bottles} of {game.plan.bottles}" } else { "{@bottles}" }}
    on.slide={game.revise(Plan { ..game.plan, bottles: value })}
  />
  if @is_short {
    <small>
      "The cask can spare no more this year. "
      "Later years will draw up to {game.plan.bottles}, unless you change the draw."
    </small>
  }
}

view YoungerCask() {
  live stock = game.house.stock

  fn set_tap(tap: Tap?) { game.revise(Plan { ..game.plan, tap }) }

  <select
    aria-label="Tap a younger cask"
    value={game.plan.tap?.at}
    on.change={set_tap(value.map(at => Tap { at, bottles: 20 }))}
  >
    <option value="">"Tap no younger cask"</option>
    for at in 0..@stock.cellar.foot() {
      <option value="{at}">
        "Also tap the {words.cask_name(@stock.cellar.casks[at])} ({@stock.taste(at).seal().title})"
      </option>
    }
  </select>
  if game.plan.tap is some(tap) and tap.at < @stock.cellar.foot() {
    most = bottles_in(@stock.cellar.casks[tap.at])
    bottles = min(tap.bottles, most)
    <Slider
      label="Bottles from that cask, this year only"
      amount={bottles}
      most={most}
      reading="{bottles}"
      on.slide={set_tap(Tap { ..tap, bottles: value })}
    />
  }
}

view Grapes() {
  live weather = game.house.weather()

  <fieldset class="choices grapes">
    <legend>"Grapes. "<em class.danger={@weather is :hail}>{@weather.report}</em></legend>
    for vineyard in Vineyard.all {
      stars = vineyard.stars_after(@weather)
      <Choice
        group="grapes"
        value={vineyard.name}
        is_chosen={game.plan.grapes == vineyard}
        on.choose={game.revise(Plan { ..game.plan, grapes: vineyard })}
      >
        <span>{vineyard.title}</span>
        <span class="stars" role="img" aria-label={stars.with_noun("star")}>
          {words.stars(stars)}
        </span>
        <small>"{words.lire(vineyard.price_after(@weather))} a liter"</small>
      </Choice>
    }
  </fieldset>
}

view Must() {
  live room = game.house.outcome_of(Plan { ..game.plan, most_must: to_the_brim }).entry.must
  live most = @room.ceil_div(ml_per_liter)

  // At its far end the slider means "fill it", and so follows any change in the draw.
  <Slider
    label="Must for the top cask"
    amount={min(game.plan.most_must, @most)}
    most={@most}
    reading={words.liters(game.outcome.entry.must)}
    on.slide={game.revise(Plan {
      ..game.plan,
      most_must: if value < @most { value } else { to_the_brim },
    })}
  />
}

view FromRack() {
  if game.house.rack.lots.is_empty() { return }

  <fieldset class="from-rack">
    <legend>"Sell from the rack, this year only"</legend>
    <div class="every-lot">
      <button class="small" on.click={game.revise(game.house.rack.selling_all(game.plan))}>
        "Sell every lot"
      </button>
      <button class="small" on.click={game.revise(Plan { ..game.plan, from_rack: Map() })}>
        "Sell none"
      </button>
    </div>
    <div class="lots">
      for lot in game.house.rack.lots key lot.batch.year {
        (year, seal, sold) = (lot.batch.year, lot.batch.tasting.seal(), lot.sold_by(game.plan))
        <label class="slider">
          <span>
            "{year} "<SealTag seal={seal}/>" {words.tenths(lot.batch.tasting.score())}, "
            "at {words.lire(books.bottle_price(seal, game.house.year()))}"
          </span>
          <b>"{sold} of {lot.bottles}"</b>
          <Track
            label="Bottles to sell from the lot of {year}"
            amount={sold}
            most={lot.bottles}
            on.slide={game.revise(game.plan.selling(year, value))}
          />
        </label>
      }
    </div>
  </fieldset>
}

view LayDown() {
  live drawn = game.house.stock.oldest_draw(game.plan)
  live asked = game.plan.lay_down
  live laid = game.outcome.entry.laid_down

  <RoutineSlider
    label="Bottles to lay down"
    asked={@asked}
    usual={game.house.habit.lay_down}
    available={@drawn}
    reading={if @laid < @asked { "{@laid} of {@asked}" } else { "{@laid}" }}
    on.slide={game.revise(Plan { ..game.plan, lay_down: value })}
  />
  if @laid < @asked {
    <small class="why">
      if @laid == @drawn {
        "The oldest cask gives {only(@drawn)} this year. "
      } else {
        "The rack has room for {only(@laid)}, so {(@drawn - @laid).with_noun("bottle")} will be sold. "
      }
      "Later years will lay down up to {@asked}."
    </small>
  }
}

fn only(count: Int) -> Text {
  if count == 0 { "none" } else { "only {count}" }
}

// A number that carries over can be more than this year has available. Its slider then reaches that
// far for the rest of the year, so that it can be moved down and back again.
view RoutineSlider(
  label: Str,
  asked: Int,
  usual: Int,
  available: Int,
  reading: Str,
  on.slide: Int,
) {
  var most_unmet = 0

  task forget {
    restart on game.house.seed, game.house.year()

    @most_unmet = 0
  }

  <Slider
    label={label}
    amount={asked}
    most={max(max(available, asked), max(usual, @most_unmet))}
    reading={reading}
    on.slide={
      if asked > available { @most_unmet = max(@most_unmet, asked) }
      on.slide(value)
    }
  />
}

view Slider(label: Str, amount: Int, most: Int, reading: Str, on.slide: Int) {
  <label class="slider">
    <span>{label}</span>
    <b>{reading}</b>
    <Track label={label} amount={amount} most={most} on.slide={on.slide(value)}/>
  </label>
}

view Proceed() {
  live years = lull.quiet_years(game.house, game.plan)

  <div class="proceed">
    <button class="primary" on.click={game.play(:work(game.plan, 1))}>"Work the year"</button>
    <button
      disabled={@years == 1}
      data-tip="Keeps to this draw, vineyard and laying down until something needs you"
      on.click={game.play(:work(game.plan, @years))}
    >
      if @years == 1 { "Work on" } else { "Work on to {game.house.year() + @years}" }
    </button>
  </div>
}
