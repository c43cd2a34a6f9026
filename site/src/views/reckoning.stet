// What this year's plan will bring in and cost, to the lira.
import ../game
import ../rules/books { Lire }
import ./seal { SealTag }
import ./words

pub view Reckoning() {
  live entry = game.outcome.entry
  live purse = game.outcome.purse
  live credit = words.lire(game.house.keeper.credit())

  <dl class="reckoning">
    for i, sale in @entry.sales key i {
      <Line amount={sale.takings()}>
        "{sale.bottles} "<SealTag seal={sale.batch.tasting.seal()}/>
        if sale.batch.year < sale.year { " of {sale.batch.year}" }
        " at {words.lire(sale.price())}"
      </Line>
    }
    for order in @entry.filled { <Line amount={order.bonus}>{order.buyer}</Line> }
    <Line amount={-@entry.grapes}>"Grapes"</Line>
    <Line amount={-@entry.household}>"The household"</Line>
    if @entry.interest > 0 { <Line amount={-@entry.interest}>"Interest"</Line> }
    <div class="total">
      <dt>"Purse next autumn"</dt>
      <dd class.danger={@purse < 0}>{words.lire(@purse)}</dd>
    </div>
  </dl>
  if game.house.is_ruined_by(@purse) {
    <p class="alert danger">
      "That is past the bank's limit of {@credit}. It will sell the house."
    </p>
  } else if @purse < 0 {
    <p class="alert warning">
      "The bank lends up to {@credit}, at {books.interest_percent}% a year."
    </p>
  }
}

view Line(amount: Lire, children: view()) {
  <div><dt>children()</dt><dd>{words.signed_lire(amount)}</dd></div>
}
