// The picture of the cellar.
import ../game
import ../playback
import ../rules/cask { Cask }
import ../rules/season { Stock }
import ./band { Band }
import ./barrel { Barrel, BarrelDefs }
import ./bottle { BottleDefs }
import ./cooper { BuyButton, ReplaceButton }
import ./follower { Follower }
import ./layers
import ./pours { Pours }
import ./room { Room }
import ./sheet { Sheet }
import ./steps { Step, scene_height, scene_width, steps_for }
import ./tasting { TastingNotes }
import ./while_chosen { WhileChosen }
import ./words

pub view Stairs() {
  var tasted: Size? = none

  // While a year is being shown, the plaques keep the scores that it began with.
  live stock = playback.showing?.start else game.house.stock
  live casks = playback.showing?.cellar().casks else @stock.cellar.casks
  live places = steps_for(@stock.cellar.casks)

  <section class="stairs" aria-label="The cellar">
    <svg viewBox="0 0 {scene_width} {scene_height}">
      <defs><BarrelDefs/><BottleDefs/><StoneDefs/></defs>
      <Room weather={game.house.weather()}/>
      <AgeKey/>
      <Stone right={scene_width} floor={440.0}/>
      for at, step in @places.reversed() key at {
        <Stone right={step.x + step.width / 2.0} floor={step.floor}/>
      }
      for at, cask in @casks key at {
        <CaskOnStep cask={cask} stock={@stock} at={at} step={@places[at]} on.taste={@tasted = at}/>
      }
      if playback.showing is some(showing) {
        <Pours stock={@stock} pours={showing.pours} current={showing.at} places={@places}/>
      } else if game.house.stage is :working {
        <Pours stock={@stock} pours={@stock.rehearse(game.plan)} current={none} places={@places}/>
      }
    </svg>
    <div class="under-stairs"><BuyButton/><ReplaceButton/><Follower/></div>
    <WhileChosen chosen={edit @tasted}>
      view sheet(at) { <CaskSheet at={at} on.close={@tasted = none}/> }
    </WhileChosen>
  </section>
}

view CaskOnStep(cask: Cask, stock: Stock, at: Size, step: Step, on.taste) {
  <g
    class="cask"
    role="button"
    tabindex="0"
    aria-label="Taste cask {at + 1}, the {words.cask_name(cask)}"
    data-tip="Taste it"
    on.click={on.taste()}
    on.keydown.enter.prevent={on.taste()}
    on.keydown.space.prevent={on.taste()}
  >
    <g transform="translate({step.x} {step.center_y()}) scale({step.radius / 100.0})">
      <Barrel cask={cask} now={stock.stars.size}/>
    </g>
    <Plaque stock={stock} at={at} step={step}/>
  </g>
}

view CaskSheet(at: Size, on.close) {
  stock = game.house.stock
  cask = stock.cellar.casks.get(at) else return

  <Sheet title="The {words.cask_name(cask)}" on.close={on.close()}>
    if cask.volume() == 0 {
      <p>"It's new, and nothing has been poured into it yet."</p>
    } else {
      <p>
        "It has {words.ml(cask.spare())} above its tap, "
        "and loses {cask.wood.loss}% a year to the air."
      </p>
      <TastingNotes contents={cask.contents} tasting={stock.taste(at)} now={stock.stars.size}/>
    }
  </Sheet>
}

view AgeKey() {
  <g class="age-key" transform="translate(560 34)">
    <text x="102" y="-8">"Each layer is one harvest"</text>
    for age in 0..=50 {
      <Band color={layers.color_of(0, age)} x={age * 4} width="4.5" height="8"/>
    }
    <text x="-16" y="8">"new"</text>
    <text x="234" y="8">"50 years"</text>
  </g>
}

view StoneDefs() {
  <linearGradient id="stone" gradientUnits="userSpaceOnUse" x1="620" y1="200" x2="480" y2="620">
    <stop offset="0" stop-color="#66533f"/>
    <stop offset="1" stop-color="#211915"/>
  </linearGradient>
}

view Stone(right: F64, floor: F64) {
  <rect y={floor} width={right} height={scene_height - floor} fill="url(#stone)"/>
  <rect class="tread" x="-4" y={floor} width={right + 8.0} height="7" rx="3"/>
}

view Plaque(stock: Stock, at: Size, step: Step) {
  cask = stock.cellar.casks[at]
  tasting = stock.taste(at)

  // On a phone, a name that's wider than its step moves left, into the stone under the step above.
  nudge = min(step.width / 2.0 - 8.0 - F64(cask.wood.title.size) * 7.0, 0.0)

  <g class="plaque" transform="translate({step.x} {step.floor})">
    if cask.volume() > 0 {
      <g class="score seal-{tasting.seal().name}">
        <rect x="-26" y="15" width="52" height="24" rx="12"/>
        <text y="33">{words.tenths(tasting.score())}</text>
      </g>
    }
    <text class="wood" y="57" style.--nudge="{nudge}px">{cask.wood.title}</text>
    <text class="detail" y="73">"{cask.liters} L"</text>
    <text class="detail" y="88">
      if cask.volume() > 0 { "{words.tenths(tasting.age)} years" } else { "empty" }
    </text>
  </g>
}
