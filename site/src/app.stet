import widgets/dialog
import widgets/tooltips
import ./game
import ./views/archive { Archive }
import ./views/daybook { Daybook }
import ./views/farewell { Ending, Handover, Ruin }
import ./views/guide { FoundersNote }
import ./views/hope_cards { HopeCards }
import ./views/market { Market }
import ./views/masthead { Masthead }
import ./views/outlook { Outlook }
import ./views/rack_panel { RackPanel }
import ./views/stairs { Stairs }

// Nothing writes to the browser's storage but `save`, which looks for another tab's moves first.
claim never uses Storage.set except [game.save]

view Page() {
  <div class="page dark">
    <Masthead/>
    if game.is_save_unreadable {
      <p class="alert warning" role="alert">
        "Your saved game couldn't be read, so this is a new one."
      </p>
    }
    if game.refused_moves > 0 {
      <p class="alert warning" role="alert">
        "Your saved game has loaded without {game.refused_moves.with_noun("move")} "
        "that the rules don't allow."
      </p>
    }
    <main class="desk">
      <div class="cellar-side">
        if game.house.entries.is_empty() { <FoundersNote/> }
        <HopeCards/>
        <Stairs/>
        if game.house.stage is :working { <Outlook/> }
        <RackPanel/>
      </div>
      <div class="paper-side">
        <div class="papers">
          match game.house.stage {
            :working => { <Daybook/><Market/> }
            :handing_over => <Handover/>
            :finished => <Ending/>
            :ruined => <Ruin/>
          }
        </div>
      </div>
      <Archive/>
    </main>
    <dialog.ConfirmDialog/>
    <tooltips.Tooltips/>
  </div>
}
