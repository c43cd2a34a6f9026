// The inductions over a year's chores that year_promises rests on.
part of year_promises

proof fn after_bottling(before: Stock, plan: Plan, pours: [Pour]) {
  require is_course(before, plan, pours)

  spec casks = before.cellar.casks
  spec taps = tapped(casks, plan)
  spec after = cellar_after(before.cellar, pours, taps.size).casks
  claim every i, at in taps {
    is_sample(pours[i].moved, casks[at].contents)
      and pours[i].moved.harvests.sum() == bottled_from(casks, plan, at)
  }

  claim after.size == casks.size
  claim every at, cask in casks {
    ml_in(after[at]) == ml_in(cask) - bottled_from(casks, plan, at)
  }

  if taps.size > 0 {
    prove did(before.cellar, pours[0].chore, pours[0].moved, pours[0].cellar)
    prove pours[0].chore is :bottle(at, ml)
      and at == taps[0]
      and ml == bottled_from(casks, plan, at)
  }

  if taps.size > 1 {
    prove did(pours[0].cellar, pours[1].chore, pours[1].moved, pours[1].cellar)
    prove pours[1].chore is :bottle(at, ml)
      and at == taps[1]
      and ml == bottled_from(casks, plan, at)
    prove pours[0].cellar.casks[taps[1]] == casks[taps[1]]
  }
}

proof fn after_topping_up(before: Stock, plan: Plan, pours: [Pour], reached: Int) {
  require is_course(before, plan, pours) and 1 <= reached <= before.cellar.casks.size
  decreases before.cellar.casks.size - reached

  spec casks = before.cellar.casks
  spec count = tapped(casks, plan).size + casks.size - reached
  spec after = cellar_after(before.cellar, pours, count)
  claim after.casks.size == casks.size
  claim every at in 0..casks.size { ml_in(after.casks[at]) == level(casks, plan, at, reached) }

  if reached == casks.size {
    after_bottling(before, plan, pours)
  } else {
    after_topping_up(before, plan, pours, reached + 1)
    last = pours[count - 1]
    prove did(cellar_after(before.cellar, pours, count - 1), last.chore, last.moved, after)
    prove last.chore is :top_up(at) and at == reached
    casks_after(before.cellar, pours, count - 1)
    was = cellar_after(before.cellar, pours, count - 1).casks
    prove over_tap(was[reached - 1])
      == over_tap(casks[reached - 1]) - bottled_from(casks, plan, reached - 1)
    prove room_in(was[reached])
      == room_in(casks[reached])
        + bottled_from(casks, plan, reached)
        + poured_into(casks, plan, reached + 1)
    prove last.moved.harvests.sum() == poured_into(casks, plan, reached)
  }
}

proof fn account_after(start: Cellar, pours: [Pour], now: Int, count: Int) {
  require is_unbroken(start, pours) and 0 <= count <= pours.size
  require every pour in pours {
    if pour.chore is :fill(harvest, _) { harvest == now }
  }

  spec after = cellar_after(start, pours, count)
  claim every harvest: Harvest {
    after.bottled.ml_of(harvest)
      == start.bottled.ml_of(harvest)
        + batches_in(pours[..count]).sum(batch => batch.ml_of(harvest))
  }

  claim every harvest: Harvest {
    after.bought.ml_of(harvest)
      == start.bought.ml_of(harvest) + if harvest == now { must_in(pours[..count]) } else { 0 }
  }

  claim after.evaporated.harvests.sum()
    == start.evaporated.harvests.sum() + vapor_in(pours[..count])

  if count > 0 {
    account_after(start, pours, now, count - 1)
    last = pours[count - 1]
    prove did(cellar_after(start, pours, count - 1), last.chore, last.moved, after)
  }
}

proof fn casks_after(start: Cellar, pours: [Pour], count: Int) {
  require is_unbroken(start, pours) and 0 <= count <= pours.size
  claim are_kept(start.casks, cellar_after(start, pours, count).casks)

  if count > 0 {
    casks_after(start, pours, count - 1)
    last = pours[count - 1]
    prove did(cellar_after(start, pours, count - 1), last.chore, last.moved, last.cellar)
  }
}
