test "a draw takes each harvest by its share, and leaves the rest" {
  var blend = must(0, 6000)
  blend.mix_in(must(2, 3000))
  blend.mix_in(must(1, 1000))
  expect blend.draw(500).harvests == [300, 50, 150]
  expect blend.harvests == [5700, 950, 2850]
}

test "the taste of a wood travels with the vinegar" {
  var blend = must(0, 1000)
  blend.spend_year_in(:cherry)
  blend.spend_year_in(:cherry)
  var other = must(1, 500)
  other.mix_in(blend.draw(250))
  expect (blend.ml_years_in(:cherry), other.ml_years_in(:cherry)) == (1500, 500)
  expect other.ml_years_in(:oak) == 0
}

test "the years in wood that rounding leaves behind go with the last drop" {
  var blend = must(0, 2)
  blend.spend_year_in(:juniper)
  blend.mix_in(must(1, 1))
  for expected in [0, 1, 1] { expect blend.draw(1).ml_years_in(:juniper) == expected }
  expect blend.ml_years_in(:juniper) == 0
}

test "nothing can be drawn from nothing" {
  var nothing = Vinegar()
  expect nothing.draw(0).volume() == 0
}
