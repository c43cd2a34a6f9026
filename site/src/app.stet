import widgets/dialog
import widgets/tooltips
import ./game
import ./views/archive { Archive }
import ./views/daybook { Daybook }
import ./views/farewell { Ending, Handover, Ruin }
import ./views/hope_cards { HopeCards }
import ./views/market { Market }
import ./views/masthead { Masthead }
import ./views/outlook { Outlook }
import ./views/stairs { Stairs }

view Page() {
  <div class="page dark">
    <Masthead/>
    <main class="desk">
      <div class="cellar-side">
        <HopeCards/>
        <Stairs/>
        if game.house.stage is :working { <Outlook/> }
      </div>
      <div class="paper-side">
        match game.house.stage {
          :working => { <Daybook/><Market/> }
          :handing_over => <Handover/>
          :finished => <Ending/>
          :ruined => <Ruin/>
        }
      </div>
      <Archive/>
    </main>
    <dialog.ConfirmDialog/>
    <tooltips.Tooltips/>
  </div>
}
