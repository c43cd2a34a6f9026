import icons { Icon }
import ../game
import ../rules/calendar
import ../rules/legacy
import ./farewell
import ./guide { GuideButton }
import ./words

pub view Masthead() {
  live year = game.house.year()
  live keeper = game.house.keeper

  <header class="masthead">
    <h1><small>"The"</small>" Vinegar Stairs"</h1>
    <dl>
      <div><dt>{calendar.era_of(@year).title}</dt><dd class="year">"{@year}"</dd></div>
      <div>
        <dt>"Keeper to {@keeper.last_year()}"</dt>
        <dd class="keeper">{@keeper.title}</dd>
      </div>
      <div>
        <dt>"Purse"</dt>
        <dd class="purse" class.danger={game.house.purse < 0}>{words.lire(game.house.purse)}</dd>
      </div>
      <div>
        <dt>"Laurels"</dt>
        <dd class="laurels">"{game.house.laurels()}"<small>" of {legacy.most_laurels}"</small></dd>
      </div>
    </dl>
    <div class="tools">
      <button class="ghost" disabled={not game.can_undo} on.click={game.undo()}>
        <Icon name={icons.undo_2}/>"Undo"
      </button>
      <GuideButton/>
      <button class="ghost" on.click={farewell.start_over()}>
        <Icon name={icons.sprout}/>"New game"
      </button>
    </div>
  </header>
}
