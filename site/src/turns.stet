// Which pictures get a turn when they're laid together.
import ./pictures { Picture }

const fewest_grains = 100

// How many of the pictures are on the stack after each turn. One that's skipped is slipped in with
// the next turn, or with the last, since the stack must end up with every grain.
pub fn heights(gallery: [Picture]) -> List<Int> {
  var found = List<Int>()
  for at, picture in gallery {
    if picture.grains.size >= fewest_grains { found.push(at + 1) }
  }

  if not found.is_empty() { found[found.size - 1] = gallery.size }
  found
}
