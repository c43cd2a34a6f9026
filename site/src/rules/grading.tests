test "a blend is scored by its average age, its grapes and its woods" {
  var blend = vinegar.must(0, 750)
  for _ in 0..4 { blend.spend_year_in(:oak) }
  blend.mix_in(vinegar.must(3, 250))
  blend.spend_year_in(:mulberry)

  // Three quarters is four years old with five stars, and the rest is one year old with one star.
  tasting = taste(blend, [5, 3, 3, 1])
  expect tasting
    == Tasting { age: 32, stars: 40, age_points: 64, grape_points: 160, wood_points: 18 + 15 }
  expect tasting.score() == 257
}

test "one wood gives four points at most, and a perfect bottle scores a hundred" {
  var blend = vinegar.must(0, 100)
  stars = List<Stars>.filled(90, 5)
  for _ in 0..30 { blend.spend_year_in(:juniper) }
  expect taste(blend, stars).wood_points == 40
  for year in 0..60 { blend.spend_year_in(Wood.all[year % 6]) }
  expect taste(blend, stars).score() == 1000
}

expect taste(Vinegar(), []).score() == 0
expect [100, 200, 300, 400, 500].map(age_points) == [200, 400, 500, 600, 600]
expect [0, 299, 300, 499, 500].map(seal_for) == [Seal.plain, :plain, :kitchen, :kitchen, :red]

expect [649, 650, 779, 780, 899, 900].map(seal_for)
  == [Seal.red, :silver, :silver, :gold, :gold, :heirloom]
