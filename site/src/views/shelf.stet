// A bottle from every batch that the family has sold.
import ../game
import ../rules/books { Sale }
import ../rules/calendar
import ./bottle { Bottle }
import ./sheet { Sheet }
import ./tasting { TastingNotes }
import ./words

pub view Shelf() {
  var chosen: Sale? = none
  live sales = game.house.entries.flat_map(entry => entry.sales)

  // Another tab can undo the year that the bottle is from.
  task close_tasting {
    restart on game.current

    @chosen = none
  }

  if @sales.is_empty() {
    <p class="muted">
      "The shelf is bare. Work a year, and a bottle from each batch will be shown here."
    </p>
  }
  <div class="shelf">
    for i, sale in @sales key i { <Shelved sale={sale} on.choose={@chosen = sale}/> }
  </div>
  if @chosen is some(sale) {
    <Sheet title="Bottled in {sale.year}" on.close={@chosen = none}>
      <p>"The {sale.bottles.with_noun("bottle")} sold at {words.lire(sale.price())} each."</p>
      <TastingNotes
        contents={sale.batch.contents}
        tasting={sale.batch.tasting}
        now={calendar.harvest_of(sale.year)}
      />
    </Sheet>
  }
}

view Shelved(sale: Sale, on.choose) {
  seal = sale.batch.tasting.seal()

  <button class="plain" aria-label="{seal.title} of {sale.year}" on.click={on.choose()}>
    <svg viewBox="-30 -146 60 147" aria-hidden="true">
      <Bottle contents={sale.batch.contents} now={calendar.harvest_of(sale.year)} seal={seal}/>
    </svg>
    "{sale.year}"
  </button>
}
