// A caption keeps its verdict as the years pass: proved for every sweep and every strength of rain.
import ./captions { sight }
import ./mandala { Board }
import ./pictures { Timetable, picture_of }
import ./river { Stop, Week, last_week }
import ./likeness

// Once a caption has said what a stop shows, it says the same in every later week.
pub proof fn a_verdict_is_never_taken_back(
  stop: Stop,
  sand: Board,
  journeys: Timetable,
  earlier: Week,
  later: Week,
) {
  require earlier <= later

  spec first = picture_of(:resting(stop), sand, journeys, earlier)
  spec second = picture_of(:resting(stop), sand, journeys, later)
  claim if sight(first, sand, journeys) is :settled(:wedge | :ribbons | :whole) {
    sight(second, sand, journeys) == sight(first, sand, journeys)
  }

  // The steps are judged only once their heap has gone, and every other stop only gains grains.
  if stop == :steps {
    if sight(first, sand, journeys) != :poured_heap { prove first.spots == second.spots }
  } else {
    prove first.spots.size <= second.spots.size
    spec shape = likeness.shape_of(picture_of(:resting(stop), sand, journeys, last_week))
    likeness.more_grains_keep_a_verdict(first.grains, second.grains, shape)
  }
}
