// The captions are quiet: proved for every sweep and every strength of rain.
import ./captions { sight }
import ./mandala { Board }
import ./pictures { Timetable, picture_of }
import ./river { Stop, Week }

// Once a caption has said what a stop shows, it says the same in every later week.
pub proof fn a_verdict_is_never_taken_back(
  stop: Stop,
  sand: Board,
  journeys: Timetable,
  earlier: Week,
  later: Week,
) {
  require earlier <= later

  spec first = picture_of(:resting(stop), sand, journeys, earlier)
  spec second = picture_of(:resting(stop), sand, journeys, later)
  claim if sight(first, journeys) is :settled(:wedge | :ribbons | :whole) {
    sight(second, journeys) == sight(first, journeys)
  }
}
