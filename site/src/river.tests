fn shares(rain: Rain) -> List<Int> {
  var counts = List.filled(Stop.all.size, 0)
  for spot in 0..12_800 { counts[Int(journey(spot, rain).stop)] += 1 }
  counts
}

test "gentle rains fill every stop, and the sea takes what's left" {
  expect shares(0) == [0, 2000, 1400, 2300, 1700, 900, 1500, 1800, 1200]
}

test "the heaviest rains leave the banks three fifths as much" {
  expect shares(8) == [0, 1200, 840, 1380, 1020, 540, 900, 1080, 5840]
}

test "a grain waits, travels at an even pace, and settles" {
  trip = Journey { leaves: 100, arrives: 300, stop: :mill }
  expect [100, 101, 299, 300].map(week => trip.place(week))
    == [:resting(:steps), :traveling, :traveling, :resting(:mill)]
  expect [0, 100, 150, 300, 900].map(week => trip.distance(week)) == [0, 0, 5000, 20_000, 20_000]
}

test "heavier rain never makes a grain later for the same stop" (spot: Spot, rain: Rain) {
  (gentle, heavier) = (journey(spot, 0), journey(spot, rain))
  expect heavier.leaves <= gentle.leaves
  if heavier.stop == gentle.stop { expect heavier.arrives <= gentle.arrives }
}
