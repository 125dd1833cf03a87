import ./geometry { Point }
import ./helpers/sweeps { Pour, after_any_brief_sweep, after_any_patient_sweep, after_any_sweep }
import ./river { Stop }
import ./sweep

fn picture_where(keep: fn(Int, Grain) -> Bool) -> Picture {
  var picture = Picture { place: :resting(:mill), spots: [], grains: [] }
  for spot, grain in mandala.lay() {
    if not keep(spot, grain) { continue }
    picture.spots.push(picture.grains.size)
    picture.grains.push(grain)
  }

  picture
}

fn judge_full(picture: Picture) -> Likeness { judge(picture.grains, shape_of(picture)) }

test "pictures made by hand are judged as a person would judge them" {
  expect judge_full(picture_where((_, _) => false)) == :empty
  expect judge_full(picture_where((spot, _) => spot % 100 == 0)) == :sparse
  expect judge_full(picture_where((spot, _) => spot < 2000)) == :wedge
  expect judge_full(picture_where((_, grain) => grain.home.y.abs() < 200)) == :ribbons
  expect judge_full(picture_where((spot, _) => spot % 10 == 0)) == :whole
}

test "a wedge with strays all over is not a whole, and nor is a ring" {
  expect judge_full(picture_where((spot, _) => spot < 4000 or spot % 40 == 0)) == :wedge
  expect judge_full(picture_where((_, grain) => origin.distance_to(grain.home) > 700.0)) == :ribbons
}

test "the patches are equal in area, and each is one small part of the circle" {
  original = mandala.lay()
  for patch in 0..patch_count {
    homes = original.filter(grain => patch_of(grain) == patch).map(grain => grain.home)
    expect 335 < homes.size < 375
    expect homes.all(home => home.distance_to(homes[0]) < 600.0)
  }
}

// A picture with 40 grains spread over each patch, except for the first few.
fn picture_with_patches(first_few: [Int]) -> Picture {
  sizes = tally(mandala.lay())
  var found = List.filled(patch_count, 0)
  picture_where((_, grain) => {
    patch = patch_of(grain)
    found[patch] += 1
    wanted = first_few.get(patch) else 40
    found[patch] * wanted % sizes[patch] < wanted
  })
}

test "one thin patch is no gap, but two are, and so is one that's nearly bare" {
  expect judge_full(picture_with_patches([8, 8, 8])) == :whole
  expect judge_full(picture_with_patches([4])) == :whole
  expect judge_full(picture_with_patches([7, 7])) == :ribbons
  expect judge_full(picture_with_patches([3])) == :ribbons
}

test "after any brief sweep, in any rains, the footbridge never has more than a torn wedge" {
  set_time_limit(120s)
  after_any_brief_sweep(pour => {
    expect verdicts_while_filling(:footbridge, pour) == [:empty, :sparse, :wedge]

    picture = pour.at_the_end(:footbridge)
    expect judge_full(picture) == :wedge
    expect widest_gap(picture.grains) > 600.0
  })
}

test "after any patient sweep, in any rains, every stop ends up with the whole" {
  set_time_limit(120s)
  after_any_patient_sweep(pour => {
    for stop in Stop.all {
      picture = pour.at_the_end(stop)
      expect judge_full(picture) == :whole
      expect not tally(picture.grains).any(found => is_thin(found, picture.grains.size))
      expect widest_gap(picture.grains) < 200.0
    }
  })
}

test "after a patient sweep, no stop is called a wedge or ribbons while it fills" {
  set_time_limit(300s)
  after_any_patient_sweep(pour => {
    miscalled = Stop.all[1..].filter(stop => {
      verdicts_while_filling(stop, pour).any(verdict => verdict is :wedge | :ribbons)
    })

    expect (pour.minutes, pour.rain, miscalled) == (pour.minutes, pour.rain, [])
  })
}

test "after a patient sweep, a stop is called whole by the time that it has 750 grains" {
  set_time_limit(120s)
  after_any_patient_sweep(pour => {
    for stop in Stop.all[1..] {
      full = pour.at_the_end(stop)
      first = full.spots.sorted_by(spot => pour.journeys[spot].arrives)[..750]
      expect judge(first.map(spot => pour.sand[spot]), shape_of(full)) == :whole
    }
  })
}

test "after any sweep at all, a full stop is called whole only if it has no wide gap" {
  set_time_limit(120s)
  after_any_sweep(pour => {
    for stop in Stop.all {
      picture = pour.at_the_end(stop)
      verdict = judge_full(picture)
      expect verdict is :wedge | :ribbons | :whole
      if pour.minutes == 0 { expect verdict == :wedge }
      if verdict == :whole {
        expect pour.minutes > sweep.longest_brief and widest_gap(picture.grains) < 200.0
      }
    }
  })
}

// What a stop below the steps is called as the weeks pass, without repeats. Play can show any week,
// so this judges each one in which a grain arrives.
fn verdicts_while_filling(stop: Stop, pour: Pour) -> List<Likeness> {
  sand = pour.sand
  journeys = pour.journeys
  full = pour.at_the_end(stop)
  shape = shape_of(full)
  arrivals = full.spots.sorted_by(spot => journeys[spot].arrives)
  var picture = pictures.picture_of(:resting(stop), sand, journeys, 0)
  var verdicts: List<Likeness> = [judge(picture.grains, shape)]
  for i, spot in arrivals {
    at = picture.spots.partition_point(other => other < spot)
    picture.spots.insert(at, spot)
    picture.grains.insert(at, sand[spot])
    if arrivals.get(i + 1) is some(next) and journeys[next].arrives == journeys[spot].arrives {
      continue
    }

    // It's proved that a verdict is never taken back.
    if verdicts.last() is some(:wedge | :ribbons | :whole) { continue }
    verdict = judge(picture.grains, shape)
    if verdicts.last() != verdict { verdicts.push(verdict) }
  }

  expect picture == full
  verdicts
}

// A second opinion, which knows nothing of patches: how far from any grain one can get.
fn widest_gap(grains: [Grain]) -> F64 {
  var widest = 0.0
  for x in -1000..=1000 by 50 {
    for y in -1000..=1000 by 50 {
      point = Point { x, y }
      if origin.distance_to(point) >= 1000.0 { continue }
      var nearest = F64.infinity()
      for grain in grains {
        nearest = min(nearest, point.distance_to(grain.home))
        if nearest <= widest { break }
      }

      widest = max(widest, nearest)
    }
  }

  widest
}
