import ./helpers/sweeps { after_any_sweep }
import ./river { Stop }
import ./sweep

test "after any sweep, a caption speaks for every scoop only if every stop ends up whole" {
  set_time_limit(240s)
  after_any_sweep(pour => {
    sights = Stop.all.map(stop => sight(pour.at_the_end(stop), pour.sand, pour.journeys))
    is_said =
      sights.any(seen => caption(seen, sweep.is_patient(pour.minutes)).contains("any one scoop"))
    if is_said { expect sights.all(seen => seen == :settled(:whole)) }
    if pour.minutes >= sweep.shortest_patient { expect is_said }
  })
}
