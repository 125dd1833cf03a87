// A gap is a point of the circle that has no grain within a fifth of the circle's radius. A hole of
// that size could hide a petal.
import ./mandala { Grain, radius }

pub spec fn has_none(grains: [Grain]) -> Bool {
  every x in -radius..=radius {
    every y in -radius..=radius { not is_gap(x, y, grains) }
  }
}

spec fn is_gap(x: Int, y: Int, grains: [Grain]) -> Bool {
  is_within(radius, x, y)
    and not grains.any(grain => is_within(radius / 5, x - grain.home.x, y - grain.home.y))
}

spec fn is_within(distance: Int, across: Int, down: Int) -> Bool {
  across * across + down * down < distance * distance
}
