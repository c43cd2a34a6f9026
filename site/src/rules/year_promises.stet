// What a keeper can rely on after any year. year_spec says how a year goes, chore by chore, and
// these follow from that. They're worded from its outcome alone, so they would catch a slip there.
import ./cask { Cask, is_same_cask, ml_in, over_tap, room_in }
import ./cellar { Cellar, did }
import ./season { Plan, Pour, Stock, Yield }
import ./vinegar { Harvest, is_sample }
import ./year_spec {
  batches_in, bottled_from, cellar_after, is_course, is_unbroken, is_year, must_in, tapped,
  vapor_in,
}

part year_lemmas

// Each batch is a fair sample of its cask as it was before any younger vinegar came in.
pub proof fn batches_come_from_their_casks(before: Stock, plan: Plan, made: Yield, after: Cellar) {
  require is_year(before, plan, made, after)

  spec casks = before.cellar.casks
  claim made.batches.size == tapped(casks, plan).size
  claim every i, at in tapped(casks, plan) {
    is_sample(made.batches[i], casks[at].contents)
      and made.batches[i].harvests.sum() == bottled_from(casks, plan, at)
  }

  count = tapped(casks, plan).size
  prove every i, pour in made.pours { (pour.chore is :bottle(_, _)) == (i < count) }
  prove made.pours.filter(pour => pour.chore is :bottle(_, _)) == made.pours[..count]
  prove every i in 0..count { made.batches[i] == made.pours[i].moved }
  after_bottling(before, plan, made.pours)
}

// Every cask is topped up as far as the one above allows, and then loses one year to the air.
pub proof fn every_cask_is_topped_up(before: Stock, plan: Plan, made: Yield, after: Cellar) {
  require is_year(before, plan, made, after)

  spec casks = before.cellar.casks
  claim after.casks.size == casks.size
  claim every at, cask in casks {
    ml_in(after.casks[at])
      == level(casks, plan, at, 0) - level(casks, plan, at, 0) * cask.wood.loss / 100
  }

  pours = made.pours
  top = tapped(casks, plan).size + casks.size - 1
  after_topping_up(before, plan, pours, 1)
  casks_after(before.cellar, pours, pours.size - 1)
  filled = cellar_after(before.cellar, pours, pours.size - 1)
  if plan.most_must > 0 {
    prove did(cellar_after(before.cellar, pours, top), pours[top].chore, pours[top].moved, filled)
    prove pours[top].chore is :fill(_, ml) and ml == plan.most_must * 1000
  }

  prove every at in 0..casks.size { ml_in(filled.casks[at]) == level(casks, plan, at, 0) }
  prove did(filled, :rest, pours[pours.size - 1].moved, after)
}

// What is poured into a cask: enough to replace what it lacked, what was bottled from it and what
// it passed down, if the cask above has that much to spare. The top one's comes from the vineyard.
pub spec fn poured_into(casks: [Cask], plan: Plan, at: Int) -> Int {
  decreases casks.size - at

  if not (0 <= at < casks.size) { return 0 }
  room = room_in(casks[at]) + bottled_from(casks, plan, at) + poured_into(casks, plan, at + 1)
  if at == 0 { return min(room, plan.most_must * 1000) }
  min(room, over_tap(casks[at - 1]) - bottled_from(casks, plan, at - 1))
}

// A cask's volume after the bottling, once those from `reached` to the foot have been topped up.
pub spec fn level(casks: [Cask], plan: Plan, at: Int, reached: Int) -> Int {
  require 0 <= at < casks.size

  gained = if at >= reached { poured_into(casks, plan, at) } else { 0 }
  passed_down = if at + 1 >= reached { poured_into(casks, plan, at + 1) } else { 0 }
  ml_in(casks[at]) - bottled_from(casks, plan, at) - passed_down + gained
}

// No bottle is sold that didn't leave the casks, and no must is paid for that didn't go in.
pub proof fn the_account_agrees(before: Stock, plan: Plan, made: Yield, after: Cellar) {
  require is_year(before, plan, made, after)
  claim every harvest: Harvest {
    after.bottled.ml_of(harvest)
      == before.cellar.bottled.ml_of(harvest) + made.batches.sum(batch => batch.ml_of(harvest))
  }

  claim every harvest: Harvest {
    after.bought.ml_of(harvest)
      == before.cellar.bought.ml_of(harvest)
        + if harvest == before.stars.size { made.must } else { 0 }
  }

  claim after.evaporated.harvests.sum() == before.cellar.evaporated.harvests.sum() + made.evaporated

  account_after(before.cellar, made.pours, before.stars.size, made.pours.size)
}

// The same casks stand in the same places, and none has been emptied.
pub proof fn no_cask_is_lost(before: Stock, plan: Plan, made: Yield, after: Cellar) {
  require is_year(before, plan, made, after)
  claim are_kept(before.cellar.casks, after.casks)

  casks_after(before.cellar, made.pours, made.pours.size)
}

pub spec fn are_kept(before: [Cask], after: [Cask]) -> Bool {
  after.size == before.size and every at, cask in before {
    is_same_cask(cask, after[at]) and (ml_in(cask) == 0 or ml_in(after[at]) > 0)
  }
}
