// Shows the year that has just been worked, one chore at a time. The game never waits for it.
import ./rules/cellar { Cellar }
import ./rules/season { Plan, Pour, Stock }

const time_per_chore = 480ms

pub data Showing { start: Stock, pours: List<Pour>, at: Size }

pub fn Showing.cellar(self) -> Cellar { @pours[@at].cellar }

pub var showing: Showing? = none

pub action show(start: Stock, plan: Plan) {
  restart if running

  if Window.matches_media("(prefers-reduced-motion: reduce)") { return }
  pours = start.rehearse(plan)
  for at in 0..pours.size {
    @showing = Showing { start, pours, at }
    await sleep(time_per_chore)
  }

  @showing = none
}

pub fn stop() {
  show.stop()
  @showing = none
}
