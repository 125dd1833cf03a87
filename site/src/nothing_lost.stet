// The page's main promise, proved for every sweep, every strength of rain and every week.
import ./mandala { Board, Grain, Spot, grain_count }
import ./pictures { Picture, Timetable, laid_together, picture_of, places, take_all }
import ./river { Place, Week }
import ./sweep { Stroke }

// The pictures hold just the grains that were laid, each with its first color and its first home.
pub proof fn together_they_restore_the_original(
  original: Board,
  strokes: [Stroke],
  journeys: Timetable,
  week: Week,
) {
  spec sand = sweep.swept(original, strokes)
  spec all = take_all(sand, journeys, week)
  claim is_permutation(laid_together(all), original)

  spec ranks = journeys.map(journey => rank(journey.place(week)))
  prove every at in 0..all.size { all[at].grains == pile(sand, ranks, at, grain_count) } by {
    a_picture_is_a_pile(sand, journeys, week, at)
  }

  prove every grain: Grain { laid_together(all).count_of(grain) == sand.count_of(grain) } by {
    piles_add_up(all, sand, ranks, grain)
    all_are_below(sand, ranks, all.size, grain, grain_count)
  }
}

pub proof fn every_grain_is_in_just_one_picture(
  sand: Board,
  journeys: Timetable,
  week: Week,
  spot: Spot,
) {
  spec all = take_all(sand, journeys, week)
  spec found = rank(journeys[spot].place(week))
  claim 0 <= found < all.size
  claim every at in 0..all.size { all[at].spots.has(spot) == (at == found) }
}

pub proof fn sweeping_changes_no_count(
  place: Place,
  sand: Board,
  other_sand: Board,
  journeys: Timetable,
  week: Week,
) {
  claim picture_of(place, sand, journeys, week).grains.size
    == picture_of(place, other_sand, journeys, week).grains.size
}

// The rest is the proof of the first claim. Number the places, and deal the sand into a pile for
// each number. The first n piles then hold just the grains whose number is below n.

spec fn rank(place: Place) -> Int {
  claim 0 <= result < places.size
  claim every at in 0..places.size { (places[at] == place) == (at == result) }

  match place {
    :resting(stop) => Int(stop)
    :traveling => places.size - 1
  }
}

spec fn pile(sand: [Grain], ranks: [Int], at: Int, dealt: Int) -> [Grain] {
  require 0 <= dealt <= sand.size, ranks.size == sand.size

  range_list(0, dealt).filter(spot => ranks[spot] == at).map(spot => sand[spot])
}

// How many times `grain` has been dealt to the piles below `limit`.
spec fn times_below(sand: [Grain], ranks: [Int], limit: Int, grain: Grain, dealt: Int) -> Int {
  require 0 <= dealt <= sand.size, ranks.size == sand.size

  range_list(0, dealt).count(spot => 0 <= ranks[spot] < limit and sand[spot] == grain)
}

proof fn a_picture_is_a_pile(sand: Board, journeys: Timetable, week: Week, at: Int) {
  require 0 <= at < places.size

  spec ranks = journeys.map(journey => rank(journey.place(week)))
  claim picture_of(places[at], sand, journeys, week).grains == pile(sand, ranks, at, grain_count)
}

proof fn one_more_pile(sand: [Grain], ranks: [Int], at: Int, grain: Grain, dealt: Int) {
  require 0 <= dealt <= sand.size, ranks.size == sand.size, at >= 0
  claim times_below(sand, ranks, at + 1, grain, dealt)
    == times_below(sand, ranks, at, grain, dealt) + pile(sand, ranks, at, dealt).count_of(grain)

  if dealt > 0 { one_more_pile(sand, ranks, at, grain, dealt - 1) }
}

proof fn piles_add_up(all: [Picture], sand: [Grain], ranks: [Int], grain: Grain) {
  require ranks.size == sand.size
  require every at in 0..all.size { all[at].grains == pile(sand, ranks, at, sand.size) }
  claim all.flat_map(picture => picture.grains).count_of(grain)
    == times_below(sand, ranks, all.size, grain, sand.size)

  if all.size > 0 {
    piles_add_up(all[..all.size - 1], sand, ranks, grain)
    one_more_pile(sand, ranks, all.size - 1, grain, sand.size)
  }
}

proof fn all_are_below(sand: [Grain], ranks: [Int], limit: Int, grain: Grain, dealt: Int) {
  require 0 <= dealt <= sand.size, ranks.size == sand.size
  require every number in ranks { 0 <= number < limit }
  claim times_below(sand, ranks, limit, grain, dealt) == sand[..dealt].count_of(grain)

  if dealt > 0 { all_are_below(sand, ranks, limit, grain, dealt - 1) }
}
