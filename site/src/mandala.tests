test "every grain has a home of its own inside the circle" {
  grains = lay()
  expect Set.of(grains.map(grain => grain.home)).size == 12_800
  expect grains.all(grain => origin.distance_to(grain.home) < 1000.0)
}

test "each color is used generously, and alike in all eight folds" {
  grains = lay()
  for color in Color.all {
    used = grains.count(grain => grain.color == color)
    expect used > 500 and used % 8 == 0
  }
}

test "the second quarter of the pour is the lower right of the circle" {
  expect lay()[3200..6400].all(grain => 0.23 < origin.turns_to(grain.home) < 0.52)
}
