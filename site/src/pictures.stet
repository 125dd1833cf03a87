// A place's picture is the grains that are there, each drawn back at its home.
import ./mandala { Board, Grain, Spot, grain_count }
import ./river { Journey, Place, Rain, Stop, Week }

pub const places: List<Place> = Stop.all.map(stop => Place.resting(stop)) + [Place.traveling]

// The journey that starts from each spot.
pub type Timetable = List<Journey> where it.size == grain_count

// `spots` says where on the swept board each of the grains was scooped up.
pub data Picture { place: Place, spots: List<Spot>, grains: List<Grain> }

pub fn timetable(rain: Rain) -> Timetable {
  claim every spot in 0..grain_count { result[spot] == river.journey(spot, rain) }

  List.filled_by(grain_count, spot => river.journey(spot, rain))
}

// One picture for each place, in the order of `places`.
pub fn take_all(sand: Board, journeys: Timetable, week: Week) -> List<Picture> {
  claim result.map(picture => picture.place) == places

  places.map(place => picture_of(place, sand, journeys, week))
}

pub fn picture_of(place: Place, sand: Board, journeys: Timetable, week: Week) -> Picture {
  claim result.place == place
  claim result.spots
    == range_list(0, grain_count).filter(spot => journeys[spot].place(week) == place)
  claim every spot: Spot {
    result.spots.has(spot) == (journeys[spot].place(week) == place)
  }

  claim result.grains == result.spots.map(spot => sand[spot])

  var spots = List<Spot>()
  for spot in 0..grain_count {
    if journeys[spot].place(week) == place { spots.push(spot) }
  }

  grains = spots.map(spot => sand[spot])
  Picture { place, spots, grains }
}

pub fn find(pictures: [Picture], place: Place) -> Picture {
  claim result.place == place and pictures.has(result)

  pictures.first_where(picture => picture.place == place) else panic("every place has a picture")
}

pub fn laid_together(pictures: [Picture]) -> List<Grain> {
  pictures.flat_map(picture => picture.grains)
}
