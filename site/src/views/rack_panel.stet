// The picture of the rack, and the lots that are in it.
import icons { Icon }
import ../game
import ../rules/batches { Batch }
import ../rules/rack { Lot, bay_places, bay_price }
import ./batch_sheet { ChosenBatch }
import ./bottle { SmallBottle }
import ./words

const places_across = 10

pub view RackPanel() {
  var chosen: Batch? = none
  live lots = game.house.rack.lots
  live room = game.house.rack.room

  // The lot that each bottle belongs to, by its position among the lots.
  live places = List.filled_by(@lots.size, at => List.filled(@lots[at].bottles, at)).flatten()

  <section class="panel rack" aria-label="The rack">
    <header>
      <h2>"The rack"</h2>
      <p class="stored">"{@places.size} of its {@room} places are taken."</p>
      <button
        class="small"
        disabled={not game.house.allows(:add_room)}
        on.click={game.play(:add_room)}
      >
        <Icon name={icons.hammer}/>
        if game.house.rack.can_grow() {
          "Add {bay_places} places for {words.lire(bay_price)}"
        } else {
          "The wall has no more room"
        }
      </button>
    </header>
    <div class="contents">
      <div class="bays" aria-hidden="true">
        for first in 0..@room by bay_places {
          <Bay
            first={first}
            places={@places}
            lots={@lots}
            on.choose={@chosen = @lots[value].batch}
          />
        }
      </div>
      <div class="lots">
        if @lots.is_empty() {
          <p class="muted">"Lay bottles down to save for an order, a better market or an heir."</p>
        }
        for lot in @lots key lot.batch.year { <Tag lot={lot} on.choose={@chosen = lot.batch}/> }
      </div>
    </div>
    <ChosenBatch chosen={edit @chosen}/>
  </section>
}

// The bottles lie with their wax toward us, and fill each bay from the bottom. Pressing one is
// a shortcut for its lot's button.
view Bay(first: Size, places: List<Int>, lots: List<Lot>, on.choose: Int) {
  <svg class="bay" viewBox="-6 -6 212 138">
    <rect class="frame" x="-3" y="-3" width="206" height="132" rx="3"/>
    for i in 0..bay_places {
      <g transform="translate({i % places_across * 20 + 10} {115 - i / places_across * 21})">
        <path class="place" d="M-10-10V11H10V-10"/>
        if places.get(first + i) is some(at) {
          <g
            class="racked seal-{lots[at].batch.tasting.seal().name}"
            class.odd={at % 2 == 1}
            role="presentation"
            on.click={on.choose(at)}
          >
            <circle class="glass" r="8.5"/>
            <circle class="wax" r="4.2"/>
          </g>
        }
      </g>
    }
  </svg>
}

view Tag(lot: Lot, on.choose) {
  Batch { year, tasting, .. } = lot.batch

  <button class="plain lot" data-tip="Taste it" on.click={on.choose()}>
    <SmallBottle batch={lot.batch}/>
    <span>
      <b>"Lot of {year}"</b>" "
      <small>"{lot.bottles.with_noun("bottle")} at {words.tenths(tasting.score())}"</small>
    </span>
  </button>
}
