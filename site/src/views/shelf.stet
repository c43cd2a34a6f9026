// A bottle from every batch that the family has drawn, with the newest first.
import ../game
import ../rules/batches { Batch }
import ./batch_sheet { ChosenBatch }
import ./bottle { SmallBottle }

pub view Shelf() {
  var chosen: Batch? = none
  live shelved = game.house.entries.reversed().flat_map(entry => entry.batches)

  if @shelved.is_empty() {
    <p class="muted">
      "The shelf is bare. Work a year, and a bottle from each batch will be shown here."
    </p>
  }
  <div class="shelf">
    for batch in @shelved key (batch.year, batch.number) {
      <Shelved batch={batch} on.choose={@chosen = batch}/>
    }
  </div>
  <ChosenBatch chosen={edit @chosen}/>
}

view Shelved(batch: Batch, on.choose) {
  seal = batch.tasting.seal()

  <button class="plain" aria-label="{seal.title} of {batch.year}" on.click={on.choose()}>
    <SmallBottle batch={batch}/>
    "{batch.year}"
  </button>
}
