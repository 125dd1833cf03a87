// The brushes. Each minute they make one round stroke, which turns the sand in rings about its
// center, and the inner rings furthest. A stroke only ever swaps grains between spots.
import ./geometry { Point, polar }
import ./mandala { Board, Spot }

pub const longest = 60
pub type Minutes = Int where 0 <= it <= longest

// Where the page stops calling a sweep brief, and where it starts calling one patient.
pub const longest_brief = 8
pub const shortest_patient = 45

pub fn is_patient(minutes: Minutes) -> Bool { minutes >= shortest_patient }

const ring_width = 16.0
const rings_in_a_stroke = 46

// Stepping round by the golden angle never brings a brush back to where it has been.
const golden_turn = 0.381966

// A ring's spots are in order round the stroke's center, and its sand moves `shift` spots along.
type Ring { spots: List<Spot>, shift: Size } where shift <= spots.size

pub type Stroke { rings: List<Ring> }

// The strokes of the longest sweep. A shorter sweep is the first few of them.
pub fn plan(board: Board) -> List<Stroke> {
  List.filled_by(longest, minute => plan_stroke(board, minute))
}

fn plan_stroke(board: Board, minute: Int) -> Stroke {
  center = polar([560.0, 740.0, 420.0][minute % 3], 0.16 + F64(minute) * golden_turn)

  // The brushes begin softly and grow bolder, and each stroke goes against the one before.
  strength = 0.13 + 0.022 * F64(minute)
  twist = if minute % 2 == 0 { strength } else { -strength }

  var rings = List<Ring>()
  for number, spots in rings_around(center, board) {
    nearness = 1.0 - F64(number) / F64(rings_in_a_stroke)
    turns = (twist * nearness * nearness * (3.0 - 2.0 * nearness)).floor_mod(1.0)
    rings.push(Ring {
      spots,
      shift: (turns * F64(spots.size)).round().to_int_clamped(0, spots.size),
    })
  }

  Stroke { rings }
}

// Where the board's edge cuts a ring short, sand that's pushed off one end comes in at the other.
fn rings_around(center: Point, board: Board) -> List<List<Spot>> {
  var rings = List.filled(rings_in_a_stroke, List<(F64, Spot)>())
  for spot, grain in board {
    number = (center.distance_to(grain.home) / ring_width).to_int_clamped(0, rings_in_a_stroke)
    if number < rings_in_a_stroke { rings[number].push((center.turns_to(grain.home), spot)) }
  }

  rings.map(ring => ring.sorted_by(((turns, _)) => turns).map(((_, spot)) => spot))
}

pub fn swept(board: Board, strokes: [Stroke]) -> Board {
  // No grain is lost, doubled or changed.
  claim is_permutation(result, board)
  claim if strokes.is_empty() { result == board }

  var sand: Board = board
  for stroke in strokes {
    for ring in stroke.rings { turn(edit sand, ring) }
  }

  sand
}

// Three reversals make a rotation.
fn turn(edit sand: Board, ring: Ring) {
  claim is_permutation(sand, old sand)

  reverse_along(edit sand, ring.spots)
  reverse_along(edit sand, ring.spots[..ring.shift])
  reverse_along(edit sand, ring.spots[ring.shift..])
}

fn reverse_along(edit sand: Board, spots: [Spot]) {
  claim is_permutation(sand, old sand)

  for at in 0..spots.size / 2 { sand.swap(spots[at], spots[spots.size - 1 - at]) }
}
