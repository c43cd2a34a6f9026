import widgets/tooltips
import ./game
import ./views/archive { Archive }
import ./views/daybook { Daybook }
import ./views/hope_cards { HopeCards }
import ./views/market { Market }
import ./views/masthead { Masthead }
import ./views/outlook { Outlook }
import ./views/stairs { Stairs }

view Page() {
  <div class="page dark">
    <Masthead/>
    <main class="desk">
      <div class="cellar-side">
        <HopeCards/>
        <Stairs/>
        if game.house.stage is :working { <Outlook/> }
        <Archive/>
      </div>
      if game.house.stage is :working { <div class="paper-side"><Daybook/><Market/></div> }
    </main>
    <tooltips.Tooltips/>
  </div>
}
