// A group is a followed grain, and the grains that were laid nearest to it.
import ./mandala { Board, Grain, Spot, grain_count }
import ./pictures { Picture, Timetable, places }
import ./river { Place, Stop, Week, last_week }

pub table Amount | label: Str  | size: Size {
  grain          | "One grain" | 1
  pinch          | "Pinch"     | 100
  handful        | "Handful"   | 400
}

pub fn around(followed: Grain, laid: [Grain], size: Size) -> List<Grain> {
  require size <= laid.size
  claim result.size == size
  claim every member in result { laid.has(member) }

  // No grain is passed over for one that has less right to a place.
  claim every member in result {
    every grain in laid {
      if comes_before(followed, grain, member) { result.has(grain) }
    }
  }

  spec has_own_homes = laid.all_distinct(grain => grain.home)
  claim if has_own_homes { laid.count(grain => result.has(grain)) == size }

  in_turn = laid.sorted_by(grain => nearness(followed, grain))
  proof the_first_few_are_counted_once(laid, in_turn, size)
  in_turn[..size]
}

proof fn the_first_few_are_counted_once(laid: [Grain], in_turn: [Grain], size: Int) {
  require is_permutation(laid, in_turn), 0 <= size <= in_turn.size

  spec first = in_turn[..size]
  claim if laid.all_distinct(grain => grain.home) { laid.count(grain => first.has(grain)) == size }

  if laid.all_distinct(grain => grain.home) {
    spec rest = in_turn[size..]
    prove rest.count(grain => first.has(grain)) == 0
  }
}

pub spec fn comes_before(followed: Grain, one: Grain, other: Grain) -> Bool {
  (near, far) = (squared_gap(followed, one), squared_gap(followed, other))
  if near != far { return near < far }
  if one.home.y != other.home.y { one.home.y < other.home.y } else { one.home.x < other.home.x }
}

spec fn squared_gap(from: Grain, to: Grain) -> Int {
  (to.home.x - from.home.x) * (to.home.x - from.home.x)
    + (to.home.y - from.home.y) * (to.home.y - from.home.y)
}

// Squared distances are whole numbers, so a tie is exact. It goes to the higher grain, and then to
// the one further left.
fn nearness(followed: Grain, grain: Grain) -> (Int, Int, Int) {
  (across, down) = (grain.home.x - followed.home.x, grain.home.y - followed.home.y)
  (across * across + down * down, grain.home.y, grain.home.x)
}

// Where the members lie on a board.
pub fn spots_on(sand: Board, members: [Grain]) -> List<Spot> {
  claim result == range_list(0, grain_count).filter(spot => members.has(sand[spot]))

  wanted = Set.of(members)
  var spots = List<Spot>()
  for spot in 0..grain_count {
    if wanted.has(sand[spot]) { spots.push(spot) }
  }

  spots
}

// The group's part of each place's picture, in the order of `places`.
pub fn parts(spots: [Spot], sand: Board, journeys: Timetable, week: Week) -> List<Picture> {
  claim result.map(part => part.place) == places

  places.map(place => part_at(place, spots, sand, journeys, week))
}

fn part_at(place: Place, spots: [Spot], sand: Board, journeys: Timetable, week: Week) -> Picture {
  there = spots.filter(spot => journeys[spot].place(week) == place)
  Picture { place, spots: there, grains: there.map(spot => sand[spot]) }
}

// Where a group ends up. `fullest` gets `most` grains, and in a tie so does a stop further down.
pub data Ending { stops: Int, fullest: Stop, most: Int, is_tie: Bool }

pub fn ending(spots: [Spot], journeys: Timetable) -> Ending {
  claim result.most == bound_for(result.fullest, spots, journeys)
  claim result.stops == Stop.all.count(stop => bound_for(stop, spots, journeys) > 0)

  sum_up(Stop.all.map(stop => bound_for(stop, spots, journeys)))
}

fn bound_for(stop: Stop, spots: [Spot], journeys: Timetable) -> Int {
  // The story counts what the map will show when the years are over.
  claim result == spots.count(spot => journeys[spot].place(last_week) == :resting(stop))

  spots.count(spot => journeys[spot].stop == stop)
}

// `shares` has the number of grains that each stop gets.
fn sum_up(shares: [Int]) -> Ending {
  require shares.size == Stop.all.size
  claim result.stops == shares.count(share => share > 0)
  claim result.most == shares[Int(result.fullest)] and shares.all(share => share <= result.most)

  // A stop isn't said to get the most if another gets as many, and none upstream does.
  claim result.is_tie
    == any at, share in shares { at != Int(result.fullest) and share == result.most }
  claim every at in 0..Int(result.fullest) { shares[at] < result.most }

  fullest = Stop.all.max_by(stop => shares[Int(stop)]) else panic("there are stops")
  most = shares[Int(fullest)]
  Ending {
    stops: shares.count(share => share > 0),
    fullest,
    most,
    is_tie: shares[Int(fullest) + 1..].has(most),
  }
}
