// Where this year's plan leads, beside where last year's would.
import ../game
import ../rules/forecast
import ../rules/grading { Tenths }
import ../rules/house { House }
import ./chart { Aim, Chart, Line }
import ./words

const years_behind = 20

pub view Outlook() {
  live house = game.house
  live year = @house.year()
  live planned = forecast.scores(@house.stock, @house.weather(), game.plan, game.plan)
  live once = forecast.scores(@house.stock, @house.weather(), game.plan, @house.habit)
  live usual = forecast.scores(@house.stock, @house.weather(), @house.habit, @house.habit)

  // A line is left out if it would only lie under another.
  live lines = {
    var drawn = List<Line>()
    if not @house.entries.is_empty() { drawn.push(past_line(@house, years_behind)) }
    drawn.push(Line {
      stroke: :planned,
      label: "Keeping to this plan",
      from: @year,
      scores: @planned,
    })

    if game.plan.routine() != @house.habit {
      drawn.push(Line { stroke: :once, label: "Just this once", from: @year, scores: @once })
    }

    if game.plan != @house.habit {
      drawn.push(Line {
        stroke: :usual,
        label: "Keeping to last year's",
        from: @year,
        scores: @usual,
      })
    }

    drawn
  }

  aim = Aim {
    year: @house.keeper.last_year() + 1,
    score: @house.keeper.aim,
    label: "{@house.keeper.title}'s aim",
  }

  <section class="panel outlook">
    <header><h2>"The long view"</h2><p>{summary(@planned, @year)}</p></header>
    <Chart lines={@lines} aims={[aim]} width={930}/>
  </section>
}

pub fn past_line(house: House, most_years: Int) -> Line {
  entries = house.entries[max(house.entries.size - most_years, 0)..]
  Line {
    stroke: :past,
    label: "The oldest cask so far",
    from: house.year() - entries.size,
    scores: entries.map(entry => entry.oldest.score()) + [house.stock.taste_oldest().score()],
  }
}

fn summary(scores: [Tenths], now: Int) -> Text {
  last = scores.size - 1
  ending = "scores {words.tenths(scores[last])} in {now + last}"
  years = forecast.years_to_new_seal(scores)
    else return "In fair weather the oldest cask keeps its grade, and {ending}."

  change = if scores[years] > scores[0] { "rises" } else { "sinks" }
  seal = grading.seal_for(scores[years])
  "In fair weather the oldest cask {change} to {seal.title} in {now + years}, and {ending}."
}
