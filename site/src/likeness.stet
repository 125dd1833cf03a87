// Measures what a picture looks like, so that its caption can describe what is really there.
import ./geometry { Point, origin }
import ./mandala { Grain, grain_count, radius }
import ./pictures { Picture }

pub type Likeness = empty | sparse | wedge | ribbons | whole

// The circle is cut into patches of equal area, by slices and by bands.
const slices = 12
const bands = 3
const patch_count = slices * bands

// It takes some grains to show a shape, and more to tell a true gap from one that's left by chance.
const fewest_to_judge = 150
const fewest_to_trust_a_gap = 500

// A grain this many turns outside a wedge still reads as part of its torn edge.
const torn_edge = 0.04

pub fn judge(picture: Picture) -> Likeness {
  claim (result == :empty) == picture.grains.is_empty()

  // A picture is never called whole while a part of the circle is missing from it.
  claim if result == :whole {
    every patch in 0..patch_count { grains_in(patch, picture.grains) > 0 }
  }

  // Nor is it said to have gaps when every part has even a fifth of its share.
  claim if result is :wedge | :ribbons {
    any patch in 0..patch_count {
      5 * patch_count * grains_in(patch, picture.grains) < picture.grains.size
    }
  }

  if picture.grains.is_empty() { return :empty }
  if picture.grains.size < fewest_to_judge { return :sparse }
  if is_whole(picture.grains) { return :whole }
  if is_wedge(picture) { return :wedge }
  if picture.grains.size < fewest_to_trust_a_gap { :sparse } else { :ribbons }
}

// How thickly the grains lie in the part of the circle that they reach. The original's is 1.
pub fn density(grains: [Grain]) -> F64 {
  reached = tally(grains).count(found => not is_thin(found, grains.size))
  F64(grains.size * patch_count) / F64(grain_count * max(reached, 1))
}

// Chance can leave one patch thin in the best mixed sand. That's no gap unless it's nearly bare.
fn is_whole(grains: [Grain]) -> Bool {
  patches = tally(grains)
  patches.count(found => is_thin(found, grains.size)) <= 1
    and not patches.any(found => is_thin(2 * found, grains.size))
}

// A stray grain isn't enough: a patch is thin until it has a fifth of an even share.
fn is_thin(found: Int, total: Int) -> Bool { found == 0 or 5 * found * patch_count < total }

spec fn grains_in(patch: Int, grains: [Grain]) -> Int {
  grains.count(grain => patch_of(grain.home) == patch)
}

fn tally(grains: [Grain]) -> List<Int> {
  claim result.size == patch_count
  claim every patch in 0..patch_count { result[patch] == grains_in(patch, grains) }

  var patches = List.filled(patch_count, 0)
  for grain in grains { patches[patch_of(grain.home)] += 1 }
  patches
}

// This runs for each grain in each frame, so it works out no angle. A quarter is cut at 30 and 60
// degrees, where the square of one coordinate is three times the square of the other.
fn patch_of(home: Point) -> Int {
  (x_squared, y_squared) = (home.x * home.x, home.y * home.y)
  band = (x_squared + y_squared) * bands / (radius * radius)
  quarter = 2 * Int(home.x < 0) + Int(home.y < 0)
  third = Int(3 * x_squared > y_squared) + Int(x_squared > 3 * y_squared)
  band * slices + quarter * 3 + third
}

// Whether three grains in four were laid in the very wedge that they were scooped from.
fn is_wedge(picture: Picture) -> Bool {
  (some(first), some(last)) = (picture.spots.first(), picture.spots.last()) else return false
  start = F64(first) / F64(grain_count) - torn_edge
  width = F64(last - first) / F64(grain_count) + 2.0 * torn_edge
  inside =
    picture.grains.count(grain => (origin.turns_to(grain.home) - start).floor_mod(1.0) < width)
  4 * inside >= 3 * picture.grains.size
}
