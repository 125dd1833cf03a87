import ./sweep

fn in_reading_order(grains: [Grain]) -> List<Grain> {
  grains.sorted_by(grain => (grain.home.y, grain.home.x))
}

test "each grain is pictured in the place that its spot's journey has reached" {
  sand: Board = mandala.lay().reversed()
  var journeys: Timetable =
    List.filled(grain_count, Journey { leaves: 50, arrives: 60, stop: :sea })
  journeys[3] = Journey { leaves: 0, arrives: 10, stop: :mill }
  journeys[8] = Journey { leaves: 9, arrives: 11, stop: :mill }

  all = take_all(sand, journeys, 10)
  expect all.map(picture => picture.grains.size) == [12_798, 0, 1, 0, 0, 0, 0, 0, 0, 1]
  expect all[2] == Picture { place: :resting(:mill), spots: [3], grains: [sand[3]] }
  expect all[9] == Picture { place: :traveling, spots: [8], grains: [sand[8]] }
}

test "in midstream the original is restored, but only with the travelers" {
  original = mandala.lay()
  all = take_all(sweep.swept(original, sweep.plan(original)), timetable(4), 1000)
  expect in_reading_order(laid_together(all)) == in_reading_order(original)
  expect laid_together(all[..9]).size < 12_800
}
