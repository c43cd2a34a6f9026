// The founder's note on the first screen, and the rules in full.
import icons { Icon }
import ../rules/family
import ../rules/house
import ../rules/legacy
import ./sheet { Sheet }

pub view FoundersNote() {
  <blockquote>
    "“Elvira, the cellar is yours. Bottle from the little cask at the foot of the stairs, and top "
    "up each cask from the one above. Every bottle you sell pulls younger vinegar down, so take "
    "the long view before you work the year. And buy a cherry cask.” "
    <cite>"Anselmo, your father"</cite>
  </blockquote>
}

pub view GuideButton() {
  var is_open = false

  <button class="ghost" on.click={@is_open = true}>
    <Icon name={icons.book_open}/>"How to play"
  </button>
  if @is_open {
    <Sheet title="How to play" on.close={@is_open = false}><Rules/></Sheet>
  }
}

view Rules() {
  <div class="rules">
    <Rule title="A year">
      "Choose how many 100 ml bottles to draw, and which grapes to cook into must. Each cask is "
      "topped up from the one above, the must goes in at the top, and the air takes its share. "
      "A cask's last quarter is under its tap, so it can never be drawn dry."
    </Rule>
    <Rule title="The grade">
      "Buyers taste what is in the bottle, whichever cask it came from. Average age earns two "
      "points a year for twenty years, and one a year for twenty more. Grapes earn four points a "
      "star. Each wood earns up to four, and twenty in all. Choose any cask to taste it."
    </Rule>
    <Rule title="The cooper">
      "Buy extra casks until there are {house.most_casks}, or replace any cask for the new one's "
      "price. All its vinegar is poured across, so it has to fit, and it isn't topped up until the "
      "year's work. Casks stand in order of size, so a change of size can make another the oldest."
    </Rule>
    <Rule title="The family">
      "Five keepers have {family.years_per_keeper} years each, and can each earn "
      "{legacy.laurels_per_keeper} laurels: for two orders, for two wishes, and for the cellar "
      "that they leave. To fill an order, sell enough good bottles in any one of its three years."
    </Rule>
    <Rule title="The rack">
      "Bottles from the oldest cask can be laid down, and sold in any later year at that year's "
      "price. Nothing ages or evaporates in glass. The heir inherits the rack, but it counts "
      "neither toward the cellar's laurel nor with the bank."
    </Rule>
    <Rule title="Advice">
      "The household costs more with each heir, so the founder's four casks won't do forever. Buy "
      "casks early, in woods that you lack. After hail, buy less must. Fill a large order from a "
      "younger cask, if that one is good enough. The long view's purse counts on fair weather, and "
      "leaves out any casks, room or wishes that you'll buy."
    </Rule>
  </div>
}

view Rule(title: Str, children: view()) {
  <div><h3>{title}</h3><p>children()</p></div>
}
