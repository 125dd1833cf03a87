fn shares(rain: Rain) -> List<Int> {
  var counts = List.filled(Stop.all.size, 0)
  for spot in 0..12_800 { counts[Int(journey(spot, rain).stop)] += 1 }
  counts
}

test "gentle rains fill every stop, and the sea takes what's left" {
  expect shares(0) == [1300, 1900, 1400, 1800, 1500, 1000, 1300, 1400, 1200]
}

test "the heaviest rains leave the banks 76% as much" {
  expect shares(8) == [988, 1444, 1064, 1368, 1140, 760, 988, 1064, 3984]
}

test "a grain waits, travels at an even pace, and settles" {
  trip = Journey { leaves: 100, arrives: 300, stop: :mill }
  expect [100, 101, 299, 300].map(week => trip.place(week))
    == [:resting(:steps), :traveling, :traveling, :resting(:mill)]
  expect [0, 100, 150, 300, 900].map(week => trip.distance(week)) == [0, 0, 5000, 20_000, 20_000]
}

test "heavier rain never makes a grain later for the same stop" (spot: Spot, rain: Rain) {
  (gentle, heavier) = (journey(spot, 0), journey(spot, rain))
  if gentle.stop != :steps { expect heavier.leaves <= gentle.leaves }
  if heavier.stop == gentle.stop { expect heavier.arrives <= gentle.arrives }
}
