// A bottle from every batch that the family has drawn, with the newest first.
import ../game
import ../rules/batches { Batch }
import ../rules/calendar
import ./batch_sheet { BatchSheet }
import ./bottle { Bottle }

pub view Shelf() {
  var chosen: Batch? = none
  live shelved = game.house.entries.reversed().flat_map(entry => entry.batches)

  // Another tab can undo the year that the bottle is from.
  task close_tasting {
    restart on game.current

    @chosen = none
  }

  if @shelved.is_empty() {
    <p class="muted">
      "The shelf is bare. Work a year, and a bottle from each batch will be shown here."
    </p>
  }
  <div class="shelf">
    for batch in @shelved key (batch.year, batch.number) {
      <Shelved batch={batch} on.choose={@chosen = batch}/>
    }
  </div>
  if @chosen is some(batch) { <BatchSheet batch={batch} on.close={@chosen = none}/> }
}

view Shelved(batch: Batch, on.choose) {
  seal = batch.tasting.seal()

  <button class="plain" aria-label="{seal.title} of {batch.year}" on.click={on.choose()}>
    <svg viewBox="-30 -146 60 147" aria-hidden="true">
      <Bottle contents={batch.contents} now={calendar.harvest_of(batch.year)} seal={seal}/>
    </svg>
    "{batch.year}"
  </button>
}
