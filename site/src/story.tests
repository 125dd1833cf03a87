import test_tabs
import ./geometry { Point }
import ./helpers/controls { handful, open_following, pinch, slide, steer_to }
import ./helpers/grains { even_split_grain, middle_grain, one_stop_grain, petal }
import ./helpers/readouts { badges, told }

test "a group's story tells of the end, so it's the same in every year" with test_tabs {
  set_time_limit(120s)
  tab = open_following(pinch, petal)
  for year in [0, 24, 60] {
    slide(tab, year: year)
    expect told(tab)
      == "This pinch of 100 ends up at 2 stops. The Water Mill gets the most, with 52 grains. Unswept, it would have ended up at 2 stops."
  }

  slide(tab, minutes: 55)
  expect told(tab)
    == "This pinch of 100 ends up at all nine stops. The Sea gets the most, with 19 grains. Unswept, it would have ended up at 2 stops."
  tab.click("One grain")
  expect told(tab).starts_with("This jade grain reached the Rice Terrace")
}

test "the brushes aren't said to spread a group that they gathered" with test_tabs {
  tab = open_following(pinch, middle_grain)
  slide(tab, year: 60)
  expect badges(tab) == [0, 0, 0, 0, 0, 0, 11, 67, 22, 0]
  expect told(tab)
    == "This pinch of 100 ends up at 3 stops. The Mangroves get the most, with 67 grains. Unswept, it would have ended up at all nine stops."
}

test "a handful on the rim is a full one, and with no sweeping there's no comparison"
    with test_tabs {
  set_time_limit(120s)
  tab = open_following(handful, Point { x: -7, y: -991 })
  slide(tab, minutes: 0, year: 60)
  expect badges(tab) == [186, 0, 0, 0, 0, 0, 0, 0, 214, 0]
  expect told(tab)
    == "This handful of 400 ends up at 2 stops. The Sea gets the most, with 214 grains."
}

test "no stop is said to get the most if it gets them all, or ties" with test_tabs {
  set_time_limit(120s)
  tab = open_following(pinch, one_stop_grain)
  expect told(tab)
    == "All 100 grains of this pinch end up at the Footbridge. Unswept, it would have ended up at 1 stop."

  steer_to(tab, even_split_grain)
  slide(tab, year: 60)
  expect badges(tab) == [0, 50, 50, 0, 0, 0, 0, 0, 0, 0]
  expect told(tab)
    == "This pinch of 100 ends up at 2 stops. The Footbridge gets 50 grains, as many as any. Unswept, it would have ended up at 1 stop."
  slide(tab, minutes: 0)
  expect badges(tab)[1] == 100
}

test "in any rains, the story's stops are those that the map ends with, swept or not"
    with test_tabs {
  set_time_limit(120s)
  tab = open_following(handful, one_stop_grain)
  slide(tab, year: 60)
  var comparisons = Set<Text>()
  for rain in 0..=river.heaviest_rain {
    slide(tab, rain: rain)
    slide(tab, minutes: 0)
    unswept = words.stops(badges(tab).count(members => members > 0))
    slide(tab, minutes: 1)
    swept = words.stops(badges(tab).count(members => members > 0))
    opening = if swept == "1 stop" {
      "All 400 grains"
    } else {
      "This handful of 400 ends up at {swept}."
    }

    expect told(tab).starts_with(opening)
    expect told(tab).ends_with("would have ended up at {unswept}.")
    _ = comparisons.add(unswept)
  }

  // Otherwise a comparison that ignored the rain would pass.
  expect comparisons.size > 1
}

// Unswept or after a brief sweep, this is among the first sand to be poured.
const early_grain = Point { x: 194, y: -700 }

test "a grain that never leaves the steps has the same story from the start" with test_tabs {
  set_time_limit(120s)
  tab = open_following("One grain", early_grain)
  slide(tab, minutes: 0)
  for year in [24, 0] {
    slide(tab, year: year)
    expect told(tab) == "This jade grain has lodged in the Pouring Steps for good."
  }
}

test "the Pouring Steps can get the most of a group" with test_tabs {
  set_time_limit(120s)
  tab = open_following(pinch, early_grain)
  slide(tab, year: 60)
  expect badges(tab) == [93, 7, 0, 0, 0, 0, 0, 0, 0, 0]
  expect told(tab)
    == "This pinch of 100 ends up at 2 stops. The Pouring Steps get the most, with 93 grains. Unswept, it would have ended up at 1 stop."
}
