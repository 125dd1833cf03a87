// The words over the large picture: its heading, and its share of the sand.
import ./mandala { grain_count }
import ./pictures
import ./river { Place }
import ./words

pub fn heading(shown: [Place]) -> Text {
  if shown == pictures.places { return "All Together" }
  top = shown.last() else panic("a picture is always shown")
  if shown.size == 1 { words.title(top) } else { "+ {words.title(top)}" }
}

// A place's own heading is shorter than the one for its turn.
pub const longest_headings: List<Text> =
  List.filled_by(pictures.places.size, top => heading(pictures.places[..top + 1]))

pub fn share(count: Int) -> Text {
  if count == grain_count { return "All {words.grains(count)}" }
  "{count.with_commas()} of {words.grains(grain_count)}"
}

// The figures are all equally wide, and the full count is cut short to "All". So the count just
// below it has a share that's as wide as any.
pub const widest_count = grain_count - 1

expect share(12_800) == "All 12,800 grains" and share(1) == "1 of 12,800 grains"
