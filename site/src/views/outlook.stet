// Where this year's plan leads, beside where last year's would.
import ../game
import ../rules/forecast
import ../rules/grading { Tenths }
import ../rules/house { House }
import ./chart { Aim, Chart, Line }
import ./words

const years_behind = 20

pub view Outlook() {
  live house = game.house
  live year = @house.year()
  live plan = game.plan.without_rack()
  live habit = @house.habit.without_rack()
  live planned = forecast.scores(@house.stock, @house.weather(), @plan, @plan)
  live once = forecast.scores(@house.stock, @house.weather(), @plan, @habit)
  live usual = forecast.scores(@house.stock, @house.weather(), @habit, @habit)

  // A line is left out if it would only lie under another.
  live lines = {
    var drawn = List<Line>()
    if not @house.entries.is_empty() { drawn.push(past_line(@house, years_behind)) }
    drawn.push(Line {
      stroke: :planned,
      label: "Keeping to this plan",
      from: @year,
      scores: @planned,
    })

    if @plan.routine() != @habit {
      drawn.push(Line { stroke: :once, label: "Just this once", from: @year, scores: @once })
    }

    if @plan != @habit {
      drawn.push(Line {
        stroke: :usual,
        label: "Keeping to last year's",
        from: @year,
        scores: @usual,
      })
    }

    drawn
  }

  aim = Aim {
    year: @house.keeper.last_year() + 1,
    score: @house.keeper.aim,
    label: "{@house.keeper.title}'s aim",
  }

  <section class="panel outlook">
    <header><h2>"The long view"</h2><p>{summary(@planned, @year)}</p></header>
    <Prospects/>
    <Chart lines={@lines} aims={[aim]} width={930}/>
  </section>
}

view Prospects() {
  live later = game.house.foreseen(game.plan)

  <p class="prospects" class.danger={@later.stage is :ruined}>
    "Keeping to this plan, "
    if @later.stage is :ruined {
      "the bank sells the house after the work of {@later.year() - 1}."
    } else if @later.purse < 0 {
      "{@later.keeper.title} leaves a debt of {words.lire(-@later.purse)} in {@later.year()}."
    } else {
      "{@later.keeper.title} leaves {words.lire(@later.purse)} in the purse in {@later.year()}."
    }
  </p>
}

pub fn past_line(house: House, most_years: Int) -> Line {
  entries = house.entries[max(house.entries.size - most_years, 0)..]
  Line {
    stroke: :past,
    label: "The oldest cask so far",
    from: house.year() - entries.size,
    scores: entries.map(entry => entry.oldest.score()) + [house.stock.taste_oldest().score()],
  }
}

fn summary(scores: [Tenths], now: Int) -> Text {
  last = scores.size - 1
  ending = "scores {words.tenths(scores[last])} in {now + last}"
  years = forecast.years_to_new_seal(scores)
    else return "In fair weather the oldest cask keeps its grade, and {ending}."

  change = if scores[years] > scores[0] { "rises" } else { "sinks" }
  seal = grading.seal_for(scores[years])
  "In fair weather the oldest cask {change} to {seal.title} in {now + years}, and {ending}."
}
