// Numbers that look like chance but depend only on their arguments. That's why the same sliders
// always give the same scene.

pub type Percentile = Int where 0 <= it < 100

// Each use has its own stream, so that a grain's pace, say, tells nothing of when it leaves.
pub type Stream = outward | sideways | tear | departure | pace | lane | raindrop

pub fn percentile(stream: Stream, index: Int) -> Percentile {
  var bits = u32.wrap(index) +% (u32(Int(stream) + 1) *% 0x9e3779b9)
  bits = (bits ^ (bits >> 16)) *% 0x85ebca6b
  bits = (bits ^ (bits >> 13)) *% 0xc2b2ae35
  Int((bits ^ (bits >> 16)) % 100)
}

// A number between -1 and 1.
pub fn wobble(stream: Stream, index: Int) -> F64 { (F64(percentile(stream, index)) - 49.5) / 50.0 }

test "every percentile comes up about as often as the others" {
  stream = each(Stream.all)
  var tally = List.filled(100, 0)
  for index in 0..20_000 { tally[percentile(stream, index)] += 1 }
  expect tally.all(times => 140 <= times <= 260)
}
