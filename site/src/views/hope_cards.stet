// The five laurels that the present keeper can earn, in the order in which they come.
import icons { Icon }
import ../game
import ../rules/calendar { Year }
import ../rules/hopes { Order, Wish }
import ../rules/house { House }
import ../rules/legacy
import ../rules/offer
import ../rules/rack { Lot }
import ./words

type Standing = ahead | open | met | missed

fn standing_of(from: Year, is_met: Bool, house: House) -> Standing {
  if is_met {
    :met
  } else if house.stage is not :working {
    :missed
  } else if house.year() < from {
    :ahead
  } else if hopes.is_open(from, house.year()) {
    :open
  } else {
    :missed
  }
}

fn years_from(from: Year) -> Text { "{from}–{hopes.last_chance(from)}" }

pub view HopeCards() {
  <ul class="hopes" aria-label="{game.house.keeper.title}'s hopes" tabindex="-1">
    for hope in hopes.hopes_for(game.house.keeper) key hope.year() {
      match hope {
        :order(order) => <OrderCard order={order}/>
        :wish(wish) => <WishCard wish={wish}/>
      }
    }
    <HeirCard/>
  </ul>
}

view OrderCard(order: Order) {
  live standing = standing_of(order.year, game.house.has_filled(order), game.house)

  <Card standing={@standing} when={years_from(order.year)} title={order.buyer}>
    if @standing is :open and game.outcome.entry.filled.has(order) {
      <span class="success">"This plan fills the order, for {words.lire(order.bonus)} extra."</span>
    } else {
      "{order.bottles} bottles, {order.seal.title} or better"
      if order.wood is some(wood) { ", {hopes.time_in_wood / 10} years in {wood.name}" }
      ". {words.signed_lire(order.bonus)}"
      if @standing is :open { <RackOffer order={order}/> }
    }
  </Card>
}

view RackOffer(order: Order) {
  found = offer.offer_for(game.house, game.plan, order) else return

  <button class="primary small" on.click={game.revise(found.plan)}>
    "Add {found.added.sum(lot => lot.bottles)} from the rack"
  </button>
  <small class="offered">{describe(found.added)}</small>
}

// A card has room to name only a few lots. The reckoning lists them all once they're added.
fn describe(lots: [Lot]) -> Text {
  named = if lots.size > 4 { 3 } else { lots.size }
  var parts = lots[..named].map(lot => {
    "{lot.bottles} of {lot.batch.year} ({words.tenths(lot.batch.tasting.score())})"
  })

  rest = lots[named..]
  if not rest.is_empty() {
    parts.push("{rest.sum(lot => lot.bottles)} from {rest.size} other lots")
  }

  words.listed(parts)
}

view WishCard(wish: Wish) {
  live standing = standing_of(wish.year, game.house.granted.has(wish), game.house)

  <Card standing={@standing} when={years_from(wish.year)} title={wish.title}>
    match @standing {
      :ahead => "Have {words.lire(wish.cost)} put by."
      :open => {
        <button
          class="primary small"
          disabled={not game.house.allows(:grant(wish))}
          on.click={game.play(:grant(wish))}
        >
          "Pay {words.lire(wish.cost)}"
        </button>
      }
      :met => "{wish.memory}"
      :missed => "The family went without."
    }
  </Card>
}

view HeirCard() {
  live keeper = game.house.keeper
  live standing = match game.house.legacies.get(Int(@keeper)) {
    none => if game.house.stage is :working { Standing.ahead } else { Standing.missed }
    some(left) => if left.is_well_kept() { Standing.met } else { Standing.missed }
  }

  <Card
    standing={@standing}
    when="By {@keeper.last_year() + 1}"
    title="A cellar for {@keeper.heirs_name()}"
  >
    "Oldest cask at {@keeper.aim / 10}, cellar {legacy.least_percent_full}% full, and no debt."
  </Card>
}

view Card(standing: Standing, when: Str, title: Str, children: view()) {
  <li class="hope {standing.name}">
    <span class="when">
      {when}
      match standing {
        :ahead => {}
        :open => <b>"Now"</b>
        :met => <b><Icon name={icons.leaf}/>"Laurel"</b>
        :missed => <b>"Missed"</b>
      }
    </span>
    <strong>{title}</strong>
    <p>children()</p>
  </li>
}
