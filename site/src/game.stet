// The page's state. All that is stored is the list of moves, and the house is worked out from it.
import storage
import ./playback
import ./rules/house { Move }
import ./rules/saved { Saved, read_save }
import ./rules/season { Plan }

// This year's plan, once the player has changed it from last year's.
var draft: Plan? = none

live slot =
  storage.slot("vinegar-stairs", Saved {}, from_text: read_save, on.outside_change: start_afresh())

pub live current = @slot.value
live replayed = @current.replay()

pub live house = @replayed.house
pub live refused_moves = @replayed.refused
pub live plan = @draft else @house.habit
pub live outcome = @house.outcome_of(@plan)
pub live is_save_unreadable = @slot.is_unreadable
pub live can_undo = @current.can_undo()

fn start_afresh() {
  playback.stop()
  @draft = none
}

pub fn revise(revised: Plan) {
  playback.stop()
  @draft = revised
}

pub fn play(move: Move) {
  if not @house.allows(move) { return }
  if move is :work(worked, 1) { playback.show(@house.stock, worked) } else { playback.stop() }
  @draft = match move {
    :work(_, _) => none
    :buy_cask(_, _) | :replace_cask(_, _, _) => without_tap(@plan)
    :grant(_) | :take_keys | :add_room => @draft
  }

  save(Saved { ..@current, moves: @current.moves + [move] })
}

// Taking back a year brings back its plan too, ready to be corrected.
pub fn undo() {
  if not @can_undo { return }
  playback.stop()
  var moves = copy @current.moves
  @draft = match moves.pop() {
    some(:work(undone, _)) => undone
    some(:buy_cask(_, _) | :replace_cask(_, _, _)) => without_tap(@plan)
    else => @draft
  }

  save(Saved { ..@current, moves })
}

// A cask that comes or goes moves the others, so the tap might be left in the wrong one.
pub fn without_tap(planned: Plan) -> Plan { Plan { ..planned, tap: none } }

pub fn begin_again() {
  start_afresh()
  save(Saved { seed: Random.below(1_000_000) })
}

// If another tab has just moved, this one's choice was about a house that has gone, so it's
// dropped. It's also dropped if the save has become unreadable, so that the page can say so first.
fn save(changed: Saved) {
  (seen, was_warned) = (@current, @is_save_unreadable)
  @slot.read_again()
  if @is_save_unreadable and not was_warned { return start_afresh() }
  @slot.change(newest => if newest == seen { newest = changed })
}
