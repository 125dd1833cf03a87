// Which pictures get a turn when they're laid together.
import ./mandala { Board, grain_count }
import ./pictures { Picture, Timetable, laid_together, places, take_all }
import ./nothing_lost
import ./river { Week }
import ./sweep { Stroke }

const fewest_grains = 100

// How many of the pictures are on the stack after each turn. One that's skipped is slipped in with
// the next turn, or with the last, since the stack must end up with every grain.
pub fn heights(gallery: [Picture]) -> List<Int> {
  spec worth_a_turn = range_list(0, gallery.size).filter(at => gallery[at].grains.size >= 100)
  claim result.size == worth_a_turn.size
  claim every turn, height in result {
    height == if turn == result.size - 1 { gallery.size } else { worth_a_turn[turn] + 1 }
  }

  var found = List<Int>()
  for at, picture in gallery {
    invariant found
      == range_list(0, at).filter(seen => gallery[seen].grains.size >= 100).map(seen => seen + 1)

    if picture.grains.size >= fewest_grains { found.push(at + 1) }
  }

  if not found.is_empty() { found[found.size - 1] = gallery.size }
  found
}

// With the sliders left alone, the large picture never stands still.
pub proof fn every_turn_adds_100_grains(sand: Board, journeys: Timetable, week: Week, turn: Int) {
  require 0 <= turn < heights(take_all(sand, journeys, week)).size

  spec gallery = take_all(sand, journeys, week)
  spec before = if turn == 0 { 0 } else { heights(gallery)[turn - 1] }
  spec after = heights(gallery)[turn]
  claim 0 <= before < after <= gallery.size
  claim laid_together(gallery[..after]).size >= laid_together(gallery[..before]).size + 100

  // The turn's own picture is one of those that it adds.
  spec own = range_list(0, gallery.size).filter(at => gallery[at].grains.size >= 100)[turn]
  prove before <= own < after and gallery[own].grains.size >= 100
  prove every at in 0..gallery.size { gallery[at].grains.size <= grain_count }
  no_more_than_each_holds(gallery, grain_count)
  a_stack_only_grows(gallery, before, own)
  a_stack_only_grows(gallery, own + 1, after)
  a_stack_only_grows(gallery, after, gallery.size)
  prove total(gallery[..own + 1]) == total(gallery[..own]) + gallery[own].grains.size
}

// The button always does something, and skipping loses no grain.
pub proof fn the_last_turn_restores_the_original(
  original: Board,
  strokes: [Stroke],
  journeys: Timetable,
  week: Week,
) {
  spec gallery = take_all(sweep.swept(original, strokes), journeys, week)
  claim if laid_together(gallery) returns _ {
    heights(gallery).last() is some(height)
      and is_permutation(laid_together(gallery[..height]), original)
  }

  // Ten pictures can't hold all the sand if each is nearly empty.
  if laid_together(gallery) returns _ {
    nothing_lost.together_they_restore_the_original(original, strokes, journeys, week)
    prove total(gallery) == grain_count and gallery.size == places.size
    no_more_than_each_holds(gallery, 99)
    prove any at in 0..gallery.size { gallery[at].grains.size >= 100 }
  }
}

spec fn total(stack: [Picture]) -> Int { stack.flat_map(picture => picture.grains).size }

proof fn a_stack_only_grows(gallery: [Picture], lower: Int, higher: Int) {
  require 0 <= lower <= higher <= gallery.size
  claim total(gallery[..lower]) <= total(gallery[..higher])

  if lower < higher { a_stack_only_grows(gallery, lower, higher - 1) }
}

proof fn no_more_than_each_holds(gallery: [Picture], most: Int) {
  claim if gallery.all(picture => picture.grains.size <= most) {
    total(gallery) <= most * gallery.size
  }

  if gallery.size > 0 { no_more_than_each_holds(gallery[..gallery.size - 1], most) }
}
