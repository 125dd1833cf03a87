// The caption under a picture, which is chosen by what the picture really shows.
import ./gaps
import ./likeness { Likeness }
import ./mandala { Board }
import ./pictures { Picture, Timetable, picture_of }
import ./river { last_week }

pub type Sight =
  | poured_heap
  | travelers
  | still_water
  | settled(Likeness)
  | growing_stack
  | full_stack

pub fn sight(picture: Picture, sand: Board, journeys: Timetable) -> Sight {
  // A caption never says that there's no sand over a picture that has some.
  claim if result is :still_water | :settled(:empty) { picture.grains.is_empty() }
  claim (result is :travelers | :still_water) == (picture.place == :traveling)

  // A picture is never called whole while a part of the circle is missing from it.
  claim if result == :settled(:whole) {
    likeness.reaches_every_patch(picture.grains) and gaps.has_none(picture.grains)
  }

  // Nor is a stop said to have gaps if it ends up with none, and with no thin patch.
  spec full = picture_of(picture.place, sand, journeys, last_week).grains
  claim if result is :settled(:wedge | :ribbons) {
    likeness.has_a_thin_patch(full) or not gaps.has_none(full)
  }

  // The page makes up its mind by the time that all of a stop's sand is there.
  claim if picture.grains == full and full.size >= 750 { result != :settled(:sparse) }

  match picture.place {
    :traveling => if picture.grains.is_empty() { :still_water } else { :travelers }
    :resting(:steps) if picture.spots.any(spot => journeys[spot].stop != :steps) => :poured_heap
    :resting(_) => {
      shape = likeness.shape_of(picture_of(picture.place, sand, journeys, last_week))
      :settled(likeness.judge(picture.grains, shape))
    }
  }
}

// Only a patient sweep is sure to have mixed every scoop.
pub table caption(seen: Sight, is_patient: Bool) -> Str {
  :poured_heap       | _     => "The sand lies where it was poured. The river lifts it a scoop at a time, and will leave only what has lodged between the stones."
  :travelers         | _     => "These grains are between stops. Most ride the current, and a few creep along the bed for decades. The whole isn't complete without them."
  :still_water       | _     => "Nothing is afloat just now. Every grain is resting at a stop."
  :settled(:empty)   | _     => "No sand has settled here yet. The river is in no hurry."
  :settled(:sparse)  | _     => "Grains are still arriving, and it's too soon to say what they'll show."
  :settled(:wedge)   | _     => "Only a torn wedge. Grains that lay side by side were scooped up together, so they set out together and settled together."
  :settled(:ribbons) | _     => "Each stroke stretches the sand into ribbons and folds them over. One scoop now cuts across many of them, but there are still gaps."
  :settled(:whole)   | false => "The whole mandala, faintly. The brushes have folded the ribbons so finely that this scoop already holds a little of everywhere."
  :settled(:whole)   | true  => "The whole mandala, faintly. The brushes have parted the grains from their neighbors, so any one scoop holds a little of everywhere."
  :growing_stack     | _     => "One picture is laid over another. No two have a grain in the same place, so each fills gaps that the others left."
  :full_stack        | _     => "Every grain is somewhere. With the travelers, the pictures make the original exactly. Move any slider, and this one won't change."
}

const sights: List<Sight> = Likeness.all.map(likeness => Sight.settled(likeness))
  + [Sight.poured_heap, :travelers, :still_water, :growing_stack, :full_stack]

pub const every_caption: List<Text> = all_said_of(sights)

// Most sights have one caption whatever the sweep, and it's listed once.
fn all_said_of(all: [Sight]) -> List<Text> {
  var found = List<Text>()
  for seen in all {
    for is_patient in [false, true] { _ = found.push_unique(caption(seen, is_patient)) }
  }

  found
}

// The page keeps room for these, so one that was left out could make it jump.
claim every seen: Sight {
  every is_patient: Bool { every_caption.has(caption(seen, is_patient)) }
}
