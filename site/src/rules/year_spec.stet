// What a year's work has to do, for the claims in season and house. None of this runs, and it
// shares no helper with the code that it describes.
import ./cask { Cask, ml_in, over_tap, room_in }
import ./cellar { Cellar, Chore, did }
import ./season { Plan, Pour, Stock, Yield }
import ./vinegar { Vinegar }

// Whether `made` is a true report of a year's work, which left the cellar as `after`.
pub spec fn is_year(before: Stock, plan: Plan, made: Yield, after: Cellar) -> Bool {
  is_course(before, plan, made.pours)
    and is_report_of(made, made.pours)
    and after == cellar_after(before.cellar, made.pours, made.pours.size)
}

// Whether the pours are the year's chores, each done to the cellar that the one before it left.
pub spec fn is_course(before: Stock, plan: Plan, pours: [Pour]) -> Bool {
  is_agenda(pours.map(pour => pour.chore), before, plan) and is_unbroken(before.cellar, pours)
}

pub spec fn is_unbroken(start: Cellar, pours: [Pour]) -> Bool {
  every i, pour in pours {
    did(cellar_after(start, pours, i), pour.chore, pour.moved, pour.cellar)
  }
}

pub spec fn cellar_after(start: Cellar, pours: [Pour], count: Int) -> Cellar {
  require 0 <= count <= pours.size

  if count == 0 { start } else { pours[count - 1].cellar }
}

// The batches are the very vinegar that the bottling moved, with none added or left out.
pub spec fn is_report_of(made: Yield, pours: [Pour]) -> Bool {
  made.batches == batches_in(pours)
    and made.must == must_in(pours)
    and made.evaporated == vapor_in(pours)
}

pub spec fn batches_in(pours: [Pour]) -> [Vinegar] {
  pours.filter(pour => pour.chore is :bottle(_, _)).map(pour => pour.moved)
}

pub spec fn must_in(pours: [Pour]) -> Int {
  pours.sum(pour => if pour.chore is :fill(_, _) { pour.moved.harvests.sum() } else { 0 })
}

pub spec fn vapor_in(pours: [Pour]) -> Int {
  pours.sum(pour => if pour.chore is :rest { pour.moved.harvests.sum() } else { 0 })
}

// First the bottling. Then each cask is topped up, from the foot upward, and the top one gets any
// must that the plan allows. Last, they all rest.
pub spec fn is_agenda(chores: [Chore], stock: Stock, plan: Plan) -> Bool {
  casks = stock.cellar.casks
  taps = tapped(casks, plan)
  top = taps.size + casks.size - 1
  chores.size == top + (if plan.most_must > 0 { 2 } else { 1 })
    and are_bottlings(chores, casks, plan, taps.size)
    and (every i in taps.size..top { chores[i] is :top_up(at) and at == top - i })
    and (plan.most_must == 0
      or (chores[top] is :fill(harvest, ml)
        and harvest == stock.stars.size
        and ml == plan.most_must * 1000))
    and chores[chores.size - 1] is :rest
}

// Whether the first `count` chores draw the plan's first `count` batches.
pub spec fn are_bottlings(chores: [Chore], casks: [Cask], plan: Plan, count: Int) -> Bool {
  every i in 0..count {
    chores.get(i) is some(:bottle(at, ml))
      and tapped(casks, plan).get(i) == at
      and ml == bottled_from(casks, plan, at)
  }
}

// The places of the casks that give a batch, with the oldest first.
pub spec fn tapped(casks: [Cask], plan: Plan) -> [Int] {
  foot = casks.size - 1
  oldest = if bottled_from(casks, plan, foot) > 0 { [foot] } else { [] }
  if plan.tap is some(tap) and tap.at < foot and bottled_from(casks, plan, tap.at) > 0 {
    oldest + [tap.at]
  } else {
    oldest
  }
}

// A cask gives the bottles that the plan asks of it, or else the whole ones that are over its tap.
pub spec fn bottled_from(casks: [Cask], plan: Plan, at: Int) -> Int {
  cask = casks.get(at) else return 0
  asked = if at == casks.size - 1 {
    plan.bottles
  } else if plan.tap is some(tap) and tap.at == at {
    tap.bottles
  } else {
    0
  }

  min(asked, over_tap(cask) / 100) * 100
}
