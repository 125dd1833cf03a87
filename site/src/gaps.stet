// A gap is a point of the circle that has no grain within a fifth of the circle's radius. A hole of
// that size could hide a petal.
import ./mandala { Grain, radius }

const reach = radius / 5

pub spec fn has_none(grains: [Grain]) -> Bool {
  every x in -radius..=radius {
    every y in -radius..=radius { not is_gap(x, y, grains) }
  }
}

spec fn is_gap(x: Int, y: Int, grains: [Grain]) -> Bool {
  is_within(radius, x, y)
    and not grains.any(grain => is_within(radius / 5, x - grain.home.x, y - grain.home.y))
}

spec fn is_within(distance: Int, across: Int, down: Int) -> Bool {
  across * across + down * down < distance * distance
}

pub fn found_in(grains: [Grain]) -> Bool {
  claim result == not has_none(grains)

  diameter = Span { low: -radius, high: radius }
  not is_covered(diameter, diameter, grains)
}

// This runs in each frame, so it tries a box at a time, and halves it if no one grain covers it.
fn is_covered(across: Span, down: Span, grains: [Grain]) -> Bool {
  claim result == every x in across.low..=across.high {
    every y in down.low..=down.high { not is_gap(x, y, grains) }
  }

  claim never panics except ["deep recursion"]
  claim terminates
  decreases across.size() + down.size()

  if squared(across.nearest_to_center(), down.nearest_to_center()) >= radius * radius {
    return true
  }

  if across.size() < reach and grains.any(grain => covers(grain, across, down)) { return true }

  if across.size() > down.size() {
    (left, right) = across.halves()
    return is_covered(left, down, grains) and is_covered(right, down, grains)
  }

  if down.size() == 1 { return false }
  (upper, lower) = down.halves()
  is_covered(across, upper, grains) and is_covered(across, lower, grains)
}

fn covers(grain: Grain, across: Span, down: Span) -> Bool {
  squared(across.furthest_from(grain.home.x), down.furthest_from(grain.home.y)) < reach * reach
}

fn squared(across: Int, down: Int) -> Int { across * across + down * down }

// One side of a box, including both its ends.
type Span { low: Int, high: Int } where -radius <= low <= high <= radius

fn Span.size(self) -> Int { @high - @low + 1 }
fn Span.nearest_to_center(self) -> Int { max(max(@low, -@high), 0) }
fn Span.furthest_from(self, at: Int) -> Int { max(at - @low, @high - at) }

fn Span.halves(self) -> (Span, Span) {
  require @low < @high

  middle = @low + @size() / 2
  (Span { low: @low, high: middle - 1 }, Span { low: middle, high: @high })
}
