// A group is a followed grain, and the grains that were laid nearest to it.
import ./mandala { Board, Grain, Spot, grain_count }
import ./pictures { Picture, Timetable, places }
import ./river { Stop, Week }

pub table Amount | label: Str  | size: Size {
  grain          | "One grain" | 1
  pinch          | "Pinch"     | 100
  handful        | "Handful"   | 400
}

pub fn around(followed: Grain, laid: [Grain], size: Size) -> List<Grain> {
  require size <= laid.size

  laid.sorted_by(grain => nearness(followed, grain))[..size]
}

// Squared distances are whole numbers, so a tie is exact. It goes to the higher grain, and then to
// the one further left.
fn nearness(followed: Grain, grain: Grain) -> (Int, Int, Int) {
  (across, down) = (grain.home.x - followed.home.x, grain.home.y - followed.home.y)
  (across * across + down * down, grain.home.y, grain.home.x)
}

// Where the members lie on a board.
pub fn spots_on(sand: Board, members: [Grain]) -> List<Spot> {
  wanted = Set.of(members)
  var spots = List<Spot>()
  for spot in 0..grain_count {
    if wanted.has(sand[spot]) { spots.push(spot) }
  }

  spots
}

// The group's part of each place's picture, in the order of `places`.
pub fn parts(spots: [Spot], sand: Board, journeys: Timetable, week: Week) -> List<Picture> {
  places.map(place => {
    there = spots.filter(spot => journeys[spot].place(week) == place)
    Picture { place, spots: there, grains: there.map(spot => sand[spot]) }
  })
}

// Where a group ends up. `fullest` gets `most` grains, and in a tie so does a stop further down.
pub data Ending { stops: Int, fullest: Stop, most: Int, is_tie: Bool }

pub fn ending(spots: [Spot], journeys: Timetable) -> Ending {
  fullest = Stop.all.max_by(stop => bound_for(stop, spots, journeys)) else panic("there are stops")
  most = bound_for(fullest, spots, journeys)
  Ending {
    stops: Stop.all.count(stop => bound_for(stop, spots, journeys) > 0),
    fullest,
    most,
    is_tie: Stop.all.any(stop => stop != fullest and bound_for(stop, spots, journeys) == most),
  }
}

fn bound_for(stop: Stop, spots: [Spot], journeys: Timetable) -> Int {
  spots.count(spot => journeys[spot].stop == stop)
}
