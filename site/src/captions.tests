import ./river { Stop, heaviest_rain }
import ./sweep

test "after any sweep, a caption speaks for every scoop only if every stop ends up whole" {
  set_time_limit(240s)
  original = mandala.lay()
  strokes = sweep.plan(original)
  timetables = List.filled_by(heaviest_rain + 1, rain => pictures.timetable(rain))
  for minutes in 0..=sweep.longest {
    sand = sweep.swept(original, strokes[..minutes])
    for journeys in timetables {
      stops = pictures.take_all(sand, journeys, last_week)[..Stop.all.size]
      sights = stops.map(picture => sight(picture, sand, journeys))
      is_said =
        sights.any(seen => caption(seen, sweep.is_patient(minutes)).contains("any one scoop"))
      if is_said { expect sights.all(seen => seen == :settled(:whole)) }
      if minutes >= sweep.shortest_patient { expect is_said }
    }
  }
}
