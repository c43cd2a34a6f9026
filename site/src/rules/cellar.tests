// An oak cask with 15 liters of harvest 0 and 10 of harvest 1, above a cherry cask of harvest 0.
fn two_casks() -> Cellar {
  var cellar = Cellar(:oak, 25)
  cellar.install(:cherry, 10)
  for chore in [Chore.fill(0, 99_000), :top_up(1), :fill(1, 99_000)] { _ = cellar.work(chore) }
  cellar
}

test "bottles drawn at the foot pull younger vinegar down the stairs" {
  var cellar = two_casks()
  expect cellar.work(:bottle(1, 5000)).harvests == [5000]
  expect cellar.work(:top_up(1)).harvests == [3000, 2000]
  expect cellar.work(:fill(2, 99_000)).harvests == [0, 0, 5000]
  expect cellar.casks[0].contents.harvests == [12_000, 8000, 5000]
  expect cellar.casks[1].contents.harvests == [8000, 2000]
}

test "evaporation is entered against each harvest" {
  var cellar = two_casks()
  expect cellar.work(:rest).harvests == [450 + 500, 300]
  expect cellar.evaporated.harvests == [950, 300]
  expect (cellar.held(0), cellar.held(1)) == (24_050, 9700)
}

test "a cask is topped up only with what the one above can spare" {
  var cellar = two_casks()
  _ = cellar.work(:bottle(0, 18_000))
  _ = cellar.work(:bottle(1, 5000))
  expect cellar.work(:top_up(1)).volume() == 750
}

test "a new cask takes its place by size" {
  var cellar = two_casks()
  cellar.install(:juniper, 10)
  cellar.install(:acacia, 100)
  cellar.install(:mulberry, 15)
  expect cellar.casks.map(cask => cask.wood) == [Wood.acacia, :oak, :mulberry, :juniper, :cherry]
}
