// Thousands of grains are too many to be an element each, so each color is drawn as one path of
// lines that have no length. Their round ends are the dots.
import ./geometry { Point }
import ./likeness
import ./mandala { Board, Grain, Spot }
import ./pattern { Color }

// At this width, the grains of the whole mandala just touch.
pub const grain_width = 17

pub type Dots { paths: List<Text> } where paths.size == Color.all.size

pub fn Dots.new() -> Dots { Dots { paths: List.filled(Color.all.size, "") } }

pub fn Dots.add(edit self, at: Point, color: Color) { @paths[Int(color)].add("M{at.x} {at.y}h0") }

pub fn Dots.path(self, color: Color) -> Str { @paths[Int(color)] }

pub fn Dots.path_of_all(self) -> Text { @paths.join("") }

// Grains drawn back in the places that they first held.
pub fn at_home(grains: [Grain]) -> Dots {
  var dots = Dots()
  for grain in grains { dots.add(grain.home, grain.color) }
  dots
}

// Grains drawn where the brushes left them.
pub fn as_swept(original: Board, sand: Board, spots: [Spot]) -> Dots {
  var dots = Dots()
  for spot in spots { dots.add(original[spot].home, sand[spot].color) }
  dots
}

// The width at which scattered grains would nearly fill the gaps between them.
pub fn filling_width(grains: [Grain]) -> Int {
  (F64(grain_width) / max(likeness.density(grains), 0.05).sqrt()).round().to_int_clamped()
}
