fn shares(rain: Rain) -> List<Int> {
  var counts = List.filled(Stop.all.size, 0)
  for spot in 0..12_800 { counts[Int(journey(spot, rain).stop)] += 1 }
  counts
}

test "gentle rains fill every stop, and the sea takes what's left" {
  expect shares(0) == [1100, 1900, 1200, 1800, 1500, 900, 1300, 1600, 1500]
}

test "the heaviest rains leave the banks three fifths as much" {
  expect shares(8) == [660, 1140, 720, 1080, 900, 540, 780, 960, 6020]
}

test "a grain waits, travels at an even pace, and settles" {
  trip = Journey { leaves: 100, arrives: 300, stop: :mill }
  expect [100, 101, 299, 300].map(week => trip.place(week))
    == [:resting(:steps), :traveling, :traveling, :resting(:mill)]
  expect [0, 100, 150, 300, 900].map(week => trip.distance(week)) == [0, 0, 5000, 20_000, 20_000]
}

test "heavier rain never makes a grain later for the same stop" (spot: Spot, rain: Rain) {
  (gentle, heavier) = (journey(spot, 0), journey(spot, rain))
  if gentle.stop != :steps { expect heavier.leaves <= gentle.leaves }
  if heavier.stop == gentle.stop { expect heavier.arrives <= gentle.arrives }
}
