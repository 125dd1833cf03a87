// Measures what a picture looks like, so that its caption can describe what is really there.
import ./gaps
import ./geometry { origin }
import ./mandala { Grain, grain_count, radius }
import ./pictures { Picture }

pub type Likeness = empty | sparse | wedge | ribbons | whole
pub type Shape = Likeness where it is :wedge | :ribbons | :whole

// The circle is cut into patches of equal area, by slices and by bands.
const slices = 12
const bands = 3
const patch_count = slices * bands

// It takes some grains to show a shape.
const fewest_to_judge = 150

// A grain this many turns outside a wedge still reads as part of its torn edge.
const torn_edge = 0.04

// A stop's shape is taken from all the grains that it ends up with. Those that have come so far
// would tip it one way and then the other, by chance.
pub fn shape_of(full: Picture) -> Shape {
  claim if result != :whole {
    has_a_thin_patch(full.grains) or not gaps.has_none(full.grains)
  }

  if is_even(full.grains) and not gaps.found_in(full.grains) { return :whole }
  if is_wedge(full) { :wedge } else { :ribbons }
}

// Gives the stop's shape, once the grains that have arrived are enough to show it.
pub fn judge(arrived: [Grain], shape: Shape) -> Likeness {
  claim (result == :empty) == arrived.is_empty()
  claim if result == :whole { reaches_every_patch(arrived) and gaps.has_none(arrived) }

  if arrived.is_empty() { return :empty }
  if arrived.size < fewest_to_judge { return :sparse }
  if shape == :whole and (tally(arrived).has(0) or gaps.found_in(arrived)) { return :sparse }
  shape
}

pub proof fn more_grains_keep_a_verdict(fewer: [Grain], more: [Grain], shape: Shape) {
  require fewer.size <= more.size, every grain in fewer { more.has(grain) }
  claim if judge(fewer, shape) == shape { judge(more, shape) == shape }

  prove every patch in 0..patch_count { grains_in(patch, fewer) == 0 or grains_in(patch, more) > 0 }
}

pub spec fn reaches_every_patch(grains: [Grain]) -> Bool {
  every patch in 0..patch_count { grains_in(patch, grains) > 0 }
}

pub spec fn has_a_thin_patch(grains: [Grain]) -> Bool {
  grains.is_empty()
    or any patch in 0..patch_count { 5 * patch_count * grains_in(patch, grains) < grains.size }
}

// How thickly the grains lie in the part of the circle that they reach. The original's is 1.
pub fn density(grains: [Grain]) -> F64 {
  reached = tally(grains).count(found => not is_thin(found, grains.size))
  F64(grains.size * patch_count) / F64(grain_count * max(reached, 1))
}

// Chance can leave one patch thin in the best mixed sand. That passes unless it's nearly bare.
fn is_even(grains: [Grain]) -> Bool {
  patches = tally(grains)
  patches.count(found => is_thin(found, grains.size)) <= 1
    and not patches.any(found => is_thin(2 * found, grains.size))
}

// A stray grain isn't enough: a patch is thin until it has a fifth of an even share.
fn is_thin(found: Int, total: Int) -> Bool { found == 0 or 5 * found * patch_count < total }

spec fn grains_in(patch: Int, grains: [Grain]) -> Int {
  grains.count(grain => patch_of(grain) == patch)
}

fn tally(grains: [Grain]) -> List<Int> {
  claim result.size == patch_count
  claim every patch in 0..patch_count { result[patch] == grains_in(patch, grains) }

  var patches = List.filled(patch_count, 0)
  for grain in grains { patches[patch_of(grain)] += 1 }
  patches
}

// This runs for each grain in each frame, so it works out no angle. A quarter is cut at 30 and 60
// degrees, where the square of one coordinate is three times the square of the other.
fn patch_of(grain: Grain) -> Int {
  claim 0 <= result < patch_count

  home = grain.home
  (x_squared, y_squared) = (home.x * home.x, home.y * home.y)
  band = (x_squared + y_squared) * bands / (radius * radius)
  quarter = 2 * Int(home.x < 0) + Int(home.y < 0)
  third = Int(3 * x_squared > y_squared) + Int(x_squared > 3 * y_squared)
  band * slices + quarter * 3 + third
}

// Whether three grains in four were laid in the very wedge that they were scooped from.
fn is_wedge(picture: Picture) -> Bool {
  (some(first), some(last)) = (picture.spots.first(), picture.spots.last()) else return false
  start = F64(first) / F64(grain_count) - torn_edge
  width = F64(last - first) / F64(grain_count) + 2.0 * torn_edge
  inside =
    picture.grains.count(grain => (origin.turns_to(grain.home) - start).floor_mod(1.0) < width)
  4 * inside >= 3 * picture.grains.size
}
