// The finished mandala, grain by grain.
import ./geometry { Point, origin, polar }
import ./noise
import ./pattern { Color }

pub const grain_count = 12_800
pub const radius = 1000
const ring_count = 64

// `home` is where the grain was laid. It goes with the grain wherever that's swept or carried.
pub data Grain { home: Point, color: Color }
  where -radius < home.x < radius
    and -radius < home.y < radius
    and home.x * home.x + home.y * home.y < radius * radius

// The board has a spot for each grain. Spots are numbered in the order that they're scooped up and
// poured, which is clockwise from the top, so a run of spots is a wedge.
pub type Spot = Int where 0 <= it < grain_count

// The grain that lies on each spot.
pub type Board = List<Grain> where it.size == grain_count

pub fn lay() -> Board {
  var grains = List<Grain>()
  for ring in 0..ring_count {
    size = grains_inside(ring + 1) - grains_inside(ring)
    for at in 0..size {
      distance = (F64(ring) + 0.5) / F64(ring_count)
      grains.push(lay_grain(grains.size, distance, (F64(at) + 0.5) / F64(size)))
    }
  }

  in_scoop_order(grains)
}

// This grows as the area does, and in eights, so that each ring has the pattern's symmetry.
fn grains_inside(ring: Int) -> Int {
  8 * (grain_count * ring * ring).ceil_div(8 * ring_count * ring_count)
}

// No hand is perfectly steady, so a grain lands a little way from where it was aimed.
fn lay_grain(number: Int, distance: F64, turns: F64) -> Grain {
  outward = distance * F64(radius) + 1.5 * noise.wobble(:outward, number)
  sideways = 0.3 * noise.wobble(:sideways, number) / outward
  Grain { home: polar(outward, turns + sideways), color: pattern.color_at(distance, turns) }
}

fn in_scoop_order(grains: [Grain]) -> List<Grain> {
  turns = List.filled_by(grains.size, number => scoop_turns(number, grains[number].home))
  numbers = List.filled_by(grains.size, number => number)
  numbers.sorted_by(number => turns[number]).map(number => grains[number])
}

// How far round the scoop has come when it takes a grain. Its edge wanders and frays.
fn scoop_turns(number: Int, home: Point) -> F64 {
  distance = origin.distance_to(home) / F64(radius)
  wander = 0.009 * (distance * 11.0).sin() + 0.004 * (distance * 37.0).sin()
  (origin.turns_to(home) + wander + 0.005 * noise.wobble(:tear, number)).floor_mod(1.0)
}
