import ./geometry { Point }
import ./helpers/grains { one_stop_grain }
import ./helpers/sweeps { after_any_patient_sweep }
import ./sweep

fn grain_at(x: Int, y: Int) -> Grain { Grain { home: Point { x, y }, color: :jade } }

test "of grains that are equally near, the higher comes first, and then the one further left" {
  homes = [(0, 0), (1, 4), (0, -5), (-3, -4), (3, -4), (-5, 0), (5, 0), (-4, 3), (0, -6)]
  in_turn = homes.map(((x, y)) => grain_at(x, y))
  size = each(1..=in_turn.size)
  expect around(in_turn[0], in_turn.reversed(), size) == in_turn[..size]
}

test "a tie for the last place in a pinch goes to the higher grain" {
  followed = Grain { home: one_stop_grain, color: :madder }
  homes = around(followed, mandala.lay(), 100).map(grain => grain.home)
  expect homes.has(Point { x: 561, y: -462 }) and not homes.has(Point { x: 628, y: -395 })
}

test "a group's part of a picture is just the members that are in it" {
  original = mandala.lay()
  sand = sweep.swept(original, sweep.plan(original)[..each(0, 3, 55)])
  members = around(original[each(0, 2400)], original, 400)
  (journeys, week) = (pictures.timetable(4), 24 * 52)
  found = parts(spots_on(sand, members), sand, journeys, week)
  expect found.sum(part => part.grains.size) == 400
  for at, picture in pictures.take_all(sand, journeys, week) {
    expect found[at].grains == picture.grains.filter(grain => members.has(grain))
  }
}

fn spot_by_grain(board: Board) -> Map<Grain, Int> {
  Map.of(List.filled_by(grain_count, spot => spot), spot => (board[spot], spot))
}

// Every grain's handful, as spots on the unswept board. Sorting the whole mandala 12,800 times
// would take minutes, so this sorts a circle round each grain that's wide enough to hold a handful.
fn every_handful(original: Board) -> List<List<Int>> {
  numbers = spot_by_grain(original)
  original.map(followed => {
    reach = if geometry.origin.distance_to(followed.home) < 800.0 { 190.0 } else { 280.0 }
    near = original.filter(grain => grain.home.distance_to(followed.home) < reach)
    around(followed, near, 400).map(grain => numbers.get(grain) else panic("it wasn't laid"))
  })
}

test "after any patient sweep, in any rain, every handful ends up at all nine stops" {
  set_time_limit(300s)
  original = mandala.lay()
  handfuls = every_handful(original)
  after_any_patient_sweep(pour => {
    swept_to = spot_by_grain(pour.sand)
    spots = original.map(grain => swept_to.get(grain) else panic("sweeping loses no grain"))
    ends = spots.map(spot => pour.journeys[spot].stop)
    missed = Stop.all.filter(stop => {
      handfuls.any(handful => not handful.any(member => ends[member] == stop))
    })

    expect (pour.minutes, pour.rain, missed) == (pour.minutes, pour.rain, [])
  })
}
