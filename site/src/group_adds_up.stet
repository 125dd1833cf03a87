// A group's ten numbers, proved for every sweep, every strength of rain and every week.
import ./group { around, parts, spots_on }
import ./mandala { Board, Grain, Spot, grain_count }
import ./pictures { Timetable, places, take_all }
import ./river { Place, Week }
import ./sweep { Stroke }

pub proof fn the_numbers_add_up_to_the_size(
  followed: Grain,
  size: Size,
  original: Board,
  strokes: [Stroke],
  journeys: Timetable,
  week: Week,
) {
  require size <= grain_count, original.all_distinct(grain => grain.home)

  spec sand = sweep.swept(original, strokes)
  spec members = around(followed, original, size)
  claim parts(spots_on(sand, members), sand, journeys, week).sum(part => part.grains.size) == size

  // Sweeping loses no grain, so there's a spot for each member. Each spot is then counted once.
  spec spots = spots_on(sand, members)
  a_spot_for_each_member(members, sand, grain_count)
  prove spots.size == size
  each_is_in_one_place(spots, journeys, week)
  spec all = parts(spots, sand, journeys, week)
  prove every at in 0..places.size {
    all[at].grains.size == count_at(places[at], spots, journeys, week)
  }

  prove all.map(part => part.grains.size)
    == places.map(place => count_at(place, spots, journeys, week))
}

// So no grain stands out in a picture that it isn't in, and no member that's there is missed.
pub proof fn a_part_is_the_members_in_its_picture(
  members: [Grain],
  sand: Board,
  journeys: Timetable,
  week: Week,
  at: Int,
) {
  require 0 <= at < places.size

  spec part = parts(spots_on(sand, members), sand, journeys, week)[at]
  spec picture = take_all(sand, journeys, week)[at]
  claim part.grains == part.spots.map(spot => sand[spot])
  claim every spot: Spot {
    part.spots.has(spot) == (picture.spots.has(spot) and members.has(sand[spot]))
  }
}

pub proof fn the_followed_grain_is_a_member(followed: Grain, size: Size, original: Board) {
  require 0 < size <= grain_count,
    original.has(followed),
    original.all_distinct(grain => grain.home)
  claim around(followed, original, size).has(followed)

  // Either it's the first member, or it has more right to a place than the first member has.
  spec first = around(followed, original, size)[0]
  prove first.home == followed.home or group.comes_before(followed, followed, first)
}

// The rest is for the proof of the first claim.

spec fn count_at(place: Place, spots: [Spot], journeys: Timetable, week: Week) -> Int {
  spots.count(spot => journeys[spot].place(week) == place)
}

proof fn each_is_in_one_place(spots: [Spot], journeys: Timetable, week: Week) {
  claim places.sum(place => count_at(place, spots, journeys, week)) == spots.size

  if spots.size > 0 {
    each_is_in_one_place(spots[..spots.size - 1], journeys, week)
  }
}

proof fn a_spot_for_each_member(members: [Grain], sand: [Grain], dealt: Int) {
  require 0 <= dealt <= sand.size
  claim range_list(0, dealt).count(spot => members.has(sand[spot]))
    == sand[..dealt].count(grain => members.has(grain))

  if dealt > 0 { a_spot_for_each_member(members, sand, dealt - 1) }
}
