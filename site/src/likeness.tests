import ./river { Stop, heaviest_rain, last_week }
import ./sweep

fn picture_where(keep: fn(Int, Grain) -> Bool) -> Picture {
  var picture = Picture { place: :resting(:mill), spots: [], grains: [] }
  for spot, grain in mandala.lay() {
    if not keep(spot, grain) { continue }
    picture.spots.push(picture.grains.size)
    picture.grains.push(grain)
  }

  picture
}

test "pictures made by hand are judged as a person would judge them" {
  expect judge(picture_where((_, _) => false)) == :empty
  expect judge(picture_where((spot, _) => spot % 100 == 0)) == :sparse
  expect judge(picture_where((spot, _) => spot < 2000)) == :wedge
  expect judge(picture_where((_, grain) => grain.home.y.abs() < 200)) == :ribbons
  expect judge(picture_where((spot, _) => spot % 10 == 0)) == :whole
}

test "a wedge with strays all over is not a whole, and nor is a ring" {
  expect judge(picture_where((spot, _) => spot < 4000 or spot % 40 == 0)) == :wedge
  expect judge(picture_where((_, grain) => origin.distance_to(grain.home) > 700.0)) == :ribbons
}

test "after any brief sweep, in any rains, the footbridge never has more than a torn wedge" {
  set_time_limit(120s)
  original = mandala.lay()
  strokes = sweep.plan(original)
  for rain in 0..=heaviest_rain {
    journeys = pictures.timetable(rain)
    for minutes in 0..=sweep.longest_brief {
      sand = sweep.swept(original, strokes[..minutes])
      for week in 0..last_week by 52 {
        early = pictures.picture_of(:resting(:footbridge), sand, journeys, week)
        expect judge(early) is :empty | :sparse | :wedge
      }

      picture = pictures.picture_of(:resting(:footbridge), sand, journeys, last_week)
      expect judge(picture) == :wedge
      expect widest_gap(picture.grains) > 600.0
    }
  }
}

test "after any patient sweep, in any rains, every stop ends up with the whole" {
  set_time_limit(120s)
  original = mandala.lay()
  strokes = sweep.plan(original)
  for rain in 0..=heaviest_rain {
    journeys = pictures.timetable(rain)
    for minutes in sweep.shortest_patient..=sweep.longest {
      sand = sweep.swept(original, strokes[..minutes])
      for stop in Stop.all {
        picture = pictures.picture_of(:resting(stop), sand, journeys, last_week)
        expect judge(picture) == :whole
        expect widest_gap(picture.grains) < 200.0
      }
    }
  }
}

test "after a patient sweep, no stop is called a wedge or ribbons while it fills" {
  set_time_limit(120s)
  original = mandala.lay()
  strokes = sweep.plan(original)
  for minutes in [45, 52, 60] {
    sand = sweep.swept(original, strokes[..minutes])
    for rain in 0..=heaviest_rain {
      journeys = pictures.timetable(rain)
      for week in 0..last_week by 104 {
        for picture in pictures.take_all(sand, journeys, week)[1..9] {
          expect judge(picture) is :empty | :sparse | :whole
        }
      }
    }
  }
}

// A second opinion, which knows nothing of patches: how far from any grain one can get.
fn widest_gap(grains: [Grain]) -> F64 {
  var widest = 0.0
  for x in -900..=900 by 150 {
    for y in -900..=900 by 150 {
      point = Point { x, y }
      if origin.distance_to(point) > 900.0 { continue }
      var nearest = F64.infinity()
      for grain in grains { nearest = min(nearest, point.distance_to(grain.home)) }
      widest = max(widest, nearest)
    }
  }

  widest
}
