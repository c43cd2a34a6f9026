// What buyers pay this year for each grade.
import ../game
import ../rules/books
import ../rules/calendar
import ../rules/grading { Seal }
import ./seal { SealTag }
import ./words

pub view Market() {
  live year = game.house.year()
  live era = calendar.era_of(@year)

  <section class="panel market">
    <header>
      <h2>"The market"</h2>
      <p class="muted">
        if @era.prices == 100 {
          "Prices are as usual."
        } else {
          "Prices are {@era.prices}% of usual."
        }
      </p>
    </header>
    <ul>
      for seal in Seal.all.reversed() {
        <li>
          <SealTag seal={seal}/>
          <span class="from">"from {seal.from / 10} points"</span>
          <b>{words.lire(books.bottle_price(seal, @year))}</b>
        </li>
      }
    </ul>
    <p class="muted">
      if calendar.era_after(@year) is some(next) {
        "Prices go to {next.prices}% in {next.from}."
      } else {
        "Prices won't change again."
      }
    </p>
  </section>
}
