// The invented pattern: an eight-pointed star, a ring of round petals and a beaded rim. Its shapes
// are broad, and its fine detail is in a second shade of the same hue. So it can still be made out
// from one grain in twenty, where thin lines in another hue would only be specks.
import ./geometry { radians_per_turn }

pub type Color = wine | madder | lapis | sky | jade | mint | amber | saffron | chalk

const folds = 8.0

// Where the heart, the star and the petals end, as fractions of the radius.
pub const heart_edge = 0.219
pub const star_edge = 0.687
pub const petals_edge = 0.937

// `distance` runs from 0 at the center to 1 at the rim.
pub fn color_at(distance: F64, turns: F64) -> Color {
  // This is 0 along a point of the star, and 1 halfway between two points.
  between = 1.0 - ((turns * folds).floor_mod(1.0) * 2.0 - 1.0).abs()

  if distance < heart_edge { return heart(distance, between) }
  if distance < star_edge { return star(distance, between) }
  if distance < petals_edge { return petals(distance, between) }
  rim(distance, between)
}

fn heart(distance: F64, between: F64) -> Color {
  if distance < 0.032 { return :saffron }
  if distance < 0.13 - 0.05 * between * between { return :chalk }
  if distance < 0.187 { :madder } else { :wine }
}

fn star(distance: F64, between: F64) -> Color {
  (along, across) = unfolded(distance, between)
  edge = along + 2.1 * across
  if edge < 0.68 {
    return if 0.48 < edge < 0.55 { :amber } else { :saffron }
  }

  if edge < 0.76 or distance > 0.656 { :sky } else { :lapis }
}

fn petals(distance: F64, between: F64) -> Color {
  (petal_along, petal_across) = unfolded(distance, 1.0 - between)
  from_petal = (petal_along - 0.69).hypot(petal_across)
  if from_petal < 0.065 { return :mint }
  if from_petal < 0.15 { return :jade }
  if from_petal < 0.18 { return :mint }
  if from_petal < 0.21 { return :wine }

  (along, across) = unfolded(distance, between)
  is_diamond = (along - 0.845).abs() + 1.4 * across < 0.062
  if is_diamond { :amber } else { :madder }
}

fn rim(distance: F64, between: F64) -> Color {
  is_bead = 0.953 < distance < 0.984 and (between * 3.0 + 0.17).floor_mod(1.0) < 0.34
  if is_bead { :saffron } else { :chalk }
}

// Measures a point along the nearest line of symmetry, and across it.
fn unfolded(distance: F64, between: F64) -> (F64, F64) {
  angle = between / (2.0 * folds) * radians_per_turn
  (distance * angle.cos(), distance * angle.sin())
}

expect color_at(0.16, 0.3) == :madder
expect color_at(0.6, 0.0) == :saffron and color_at(0.6, 0.0625) == :lapis
expect color_at(0.75, 0.0) == :madder and color_at(0.8, 0.0625) == :jade
