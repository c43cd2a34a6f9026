// A batch as it was on bottling day, and what has become of its bottles.
import ../game
import ../rules/batches { Batch }
import ../rules/calendar
import ./sheet { Sheet }
import ./tasting { TastingNotes }
import ./while_chosen { WhileChosen }
import ./words

pub view ChosenBatch(edit chosen: Batch?) {
  <WhileChosen chosen={edit @chosen}>
    view sheet(batch) { <BatchSheet batch={batch} on.close={@chosen = none}/> }
  </WhileChosen>
}

view BatchSheet(batch: Batch, on.close) {
  racked = game.house.rack.bottles_of(batch)

  <Sheet title="Bottled in {batch.year}" on.close={on.close()}>
    <p>"A batch of {batch.bottles().with_noun("bottle")}, as it was on bottling day."</p>
    <ul class="fates" aria-label="What became of its bottles">
      for sale in game.house.sales_of(batch) key sale.year {
        <li>"{sale.bottles} sold in {sale.year} at {words.lire(sale.price())} each"</li>
      }
      if racked > 0 { <li>"{racked} still in the rack"</li> }
    </ul>
    <TastingNotes
      contents={batch.contents}
      tasting={batch.tasting}
      now={calendar.harvest_of(batch.year)}
    />
  </Sheet>
}
