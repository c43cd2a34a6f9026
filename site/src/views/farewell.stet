// The paper that takes the daybook's place when a keeper's time is up.
import widgets/dialog
import ../game
import ../rules/calendar
import ../rules/house { House }
import ../rules/legacy
import ./chronicle { Deeds, Portrait }
import ./words

pub view Handover() {
  live keeper = game.house.keeper

  <Letter title="The keys change hands">
    <LastKeeper/>
    if @keeper.heir() is some(heir) {
      <p>
        "{heir.title} inherits every drop, "
        "and a household that needs {words.lire(heir.household)} a year."
      </p>
    }
    <button class="primary" on.click={hand_over()}>"Give {@keeper.heirs_name()} the keys"</button>
  </Letter>
}

pub view Ending() {
  live laurels = game.house.laurels()

  <Letter title="A hundred autumns">
    <LastKeeper/>
    <p class="judgment">
      <b>"{@laurels} of {legacy.most_laurels} laurels. "</b>{legacy.verdict(@laurels)}
    </p>
    <p>{oldest_drops(game.house)}</p>
    <button class="primary" on.click={start_over()}>"Begin another century"</button>
  </Letter>
}

fn oldest_drops(house: House) -> Text {
  for harvest in 0..house.stock.stars.size {
    held = house.stock.cellar.held(harvest)
    if held > 0 {
      (heir, year) = (house.keeper.heirs_name(), calendar.year_of(harvest))
      return "The casks that {heir} inherits still hold {words.ml(held)} of the harvest of {year}."
    }
  }

  panic("the casks are never emptied")
}

pub view Ruin() {
  <Letter title="The bank sells the house">
    <p>
      "{game.house.keeper.title} owed {words.lire(-game.house.purse)}, and the bank's limit was "
      "{words.lire(game.house.keeper.credit())}. {words.left_in_rack(game.house.rack.bottles())} "
      "Strangers will climb the stairs now."
    </p>
    <button class="primary" on.click={game.undo()}>"Take back the last move"</button>
    <button on.click={start_over()}>"Begin another century"</button>
  </Letter>
}

action hand_over() {
  skip if running

  detail = "After this, nothing that {game.house.keeper.title} did can be undone."
  if await dialog.confirm(
    "Is the cellar as you want to leave it?",
    detail: detail,
    accept: "Hand it on",
  ) {
    game.play(:take_keys)
  }
}

pub action start_over() {
  skip if running

  detail = "This house and its shelf will be lost, and the weather will be different."
  if await dialog.confirm(
    "Begin again in {calendar.first_year}?",
    detail: detail,
    accept: "Begin again",
    is_destructive: true,
  ) {
    game.begin_again()
  }
}

// Each question is about the game as it stood, so it's withdrawn if another tab changes that.
task withdraw_questions {
  restart on game.current

  hand_over.stop()
  start_over.stop()
}

view Letter(title: Str, children: view()) {
  <section class="paper light">
    <h2 tabindex="-1" autofocus>{title}</h2>
    children()
  </section>
}

view LastKeeper() {
  left = game.house.legacies.last() else return

  <Portrait left={left}/>
  <Deeds left={left}/>
}
