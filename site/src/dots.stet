// Thousands of grains are too many to be an element each, so each color is drawn as one path of
// lines that have no length. Their round ends are the dots.
import ./geometry { Point }
import ./likeness
import ./mandala { Board, Grain, Spot }
import ./pattern { Color }

// At this width, the grains of the whole mandala just touch.
pub const grain_width = 17

pub data Dot { at: Point, color: Color }

// Grains drawn back in the places that they first held.
pub fn at_home(grains: [Grain]) -> List<Dot> {
  claim result.size == grains.size
  claim every i, grain in grains {
    result[i].at == grain.home and result[i].color == grain.color
  }

  grains.map(grain => Dot { at: grain.home, color: grain.color })
}

// Grains drawn where the brushes left them.
pub fn as_swept(original: Board, sand: Board, spots: [Spot]) -> List<Dot> {
  spots.map(spot => Dot { at: original[spot].home, color: sand[spot].color })
}

// The width at which scattered grains would nearly fill the gaps between them.
pub fn filling_width(grains: [Grain]) -> Int {
  (F64(grain_width) / max(likeness.density(grains), 0.04).pow(0.4)).round().to_int_clamped()
}

pub fn path(dots: [Dot], color: Color) -> Text {
  var text = ""
  for dot in dots {
    if dot.color == color { text.add("M{dot.at.x} {dot.at.y}h0") }
  }

  text
}
