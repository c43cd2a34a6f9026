import ./season

// An oak cask with 15 liters of harvest 0 and 10 of harvest 1, above a cherry cask of harvest 0.
fn two_casks() -> Cellar {
  var cellar = Cellar(:oak, 25)
  cellar.install(:cherry, 10)
  for chore in [Chore.fill(0, 99_000), :top_up(1), :fill(1, 99_000)] { _ = cellar.work(chore) }
  cellar
}

test "bottles drawn at the foot pull younger vinegar down the stairs" {
  var cellar = two_casks()
  expect cellar.work(:bottle(1, 5000)).harvests == [5000]
  expect cellar.work(:top_up(1)).harvests == [3000, 2000]
  expect cellar.work(:fill(2, 99_000)).harvests == [0, 0, 5000]
  expect cellar.casks[0].contents.harvests == [12_000, 8000, 5000]
  expect cellar.casks[1].contents.harvests == [8000, 2000]
}

test "evaporation is entered against each harvest" {
  var cellar = two_casks()
  expect cellar.work(:rest).harvests == [450 + 500, 300]
  expect cellar.evaporated.harvests == [950, 300]
  expect (cellar.held(0), cellar.held(1)) == (24_050, 9700)
}

test "a cask is topped up only with what the one above can spare" {
  var cellar = two_casks()
  _ = cellar.work(:bottle(0, 18_000))
  _ = cellar.work(:bottle(1, 5000))
  expect cellar.work(:top_up(1)).volume() == 750
}

test "a new cask takes its place by size" {
  var cellar = two_casks()
  cellar.install(:juniper, 10)
  cellar.install(:acacia, 100)
  cellar.install(:mulberry, 15)
  expect cellar.casks.map(cask => cask.wood) == [Wood.acacia, :oak, :mulberry, :juniper, :cherry]
}

test "a new cask gets no more than the one above can spare, and at the top gets nothing" {
  var cellar = season.inherited_stock().cellar
  cellar.set_up(:cherry, 40)
  cellar.set_up(:acacia, 40)
  cellar.set_up(:juniper, 60)

  // The oak had 58.2 liters, and keeps the 15 that are under its tap.
  expect cellar.casks[..4].map(cask => (cask.wood, cask.volume()))
    == [(Wood.juniper, 0), (:oak, 15_000), (:acacia, 3200), (:cherry, 40_000)]
}

test "a replacement gets all the old cask's vinegar, and isn't topped up" {
  before = two_casks()
  var cellar = copy before
  cellar.replace(1, :juniper, 25)
  expect cellar.casks[0] == before.casks[0] and cellar.casks[1].contents == before.casks[1].contents
  expect (cellar.casks[1].wood, cellar.casks[1].spare()) == (Wood.juniper, 10_000 - 6250)
}

test "a replacement has to hold the old cask's vinegar, to the milliliter" {
  var cellar = two_casks()
  _ = cellar.work(:bottle(0, 9999))
  expect cellar.can_replace(0, 25) and not cellar.can_replace(0, 15)
  _ = cellar.work(:bottle(0, 1))
  expect cellar.can_replace(0, 15) and not cellar.can_replace(0, 10)
  expect not cellar.can_replace(2, 100)
}

test "a replacement moves the fewest steps, and never past a cask of its own size" {
  cases: List<(Size, Liters, Int)> = [
    (1, 25, 1), (2, 25, 2), (3, 25, 3), (2, 40, 1), (2, 60, 1), (2, 80, 0), (2, 15, 3), (2, 10, 3),
    (0, 25, 0), (0, 15, 3), (4, 25, 4), (4, 40, 1), (5, 10, 5), (5, 15, 4), (4, 10, 4), (0, 100, 0),
  ]

  (at, liters, place) = cases[each(0..cases.size)]
  var cellar = Cellar(:oak, 60)
  for size in [25, 25, 25, 10, 10] { cellar.install(:oak, size) }
  cellar.replace(at, :cherry, liters)
  expect cellar.casks.find_where(cask => cask.wood is :cherry) == place
}
