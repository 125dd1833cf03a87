// The imagined route, drawn as a transit line: level, upright or at 45 degrees, with round corners.
import ./dots { Dots }
import ./geometry { Point, rounded }
import ./mandala { Spot }
import ./noise
import ./pictures { Picture, Timetable }
import ./river { Rain, Stop, Week, leg }

pub const map_width = 3200
pub const map_height = 3050

// The corners of the line on its way to a stop, and then the stop itself.
table approach(stop: Stop) -> List<(Int, Int)> {
  :steps      => [(360, 300)]
  :footbridge => [(760, 300), (960, 500), (1340, 500)]
  :mill       => [(1760, 500), (1960, 300), (2380, 300)]
  :terrace    => [(2800, 300), (3040, 540), (3040, 1020), (2820, 1240), (2440, 1240)]
  :pool       => [(2040, 1240), (1860, 1420), (1480, 1420)]
  :sandbar    => [(1140, 1420), (1000, 1280), (660, 1280)]
  :ferry      => [(340, 1280), (140, 1480), (140, 1800), (680, 2340), (1080, 2340)]
  :mangroves  => [(1420, 2340), (1580, 2500), (1920, 2500)]
  :sea        => [(2820, 2500)]
}

pub fn station(stop: Stop) -> Point {
  (x, y) = approach(stop).last() else panic("every approach ends at its stop")
  Point { x, y }
}

pub fn river_width(rain: Rain) -> Int { 90 + 11 * rain }

// A point in the middle of the river, and the way from there toward one bank.
data Marker { x: F64, y: F64, bank_x: F64, bank_y: F64 }

// The line is measured once, since thousands of grains are placed on it in every frame.
pub type Line { markers: List<Marker> }

const marker_spacing = 20
const corner_reach = 25

pub fn Line.new() -> Line {
  sharp = List.filled_by(Int(Stop.sea) * leg / marker_spacing + 1, at => along(at * marker_spacing))
  Line { markers: List.filled_by(sharp.size, at => smoothed(sharp, at)) }
}

// The point that's `distance` down the line, before its corners are rounded.
fn along(distance: Int) -> Point {
  from = Stop.all[distance / leg]
  to = Stop.all.get(distance / leg + 1) else return station(from)
  corners = [station(from)] + approach(to).map(((x, y)) => Point { x, y })
  lengths = List.filled_by(corners.size - 1, at => corners[at].distance_to(corners[at + 1]))

  var left = lengths.sum() * F64(distance % leg) / F64(leg)
  for at, length in lengths {
    if left <= length { return corners[at].toward(corners[at + 1], left / length) }
    left -= length
  }

  station(to)
}

// Averaging a point with its neighbors leaves straight runs alone, and rounds the corners.
fn smoothed(points: [Point], at: Int) -> Marker {
  near = points[max(at - corner_reach, 0)..min(at + corner_reach + 1, points.size)]
  (first, last) = (near[0], near[near.size - 1])
  Marker {
    x: F64(near.sum(point => point.x)) / F64(near.size),
    y: F64(near.sum(point => point.y)) / F64(near.size),
    bank_x: F64(first.y - last.y) / first.distance_to(last),
    bank_y: F64(last.x - first.x) / first.distance_to(last),
  }
}

// The `points` of a polyline.
pub fn Line.outline(self) -> Text {
  var text = ""
  for at in 0..@markers.size by 5 {
    text.add("{@markers[at].x.to_fixed(1)},{@markers[at].y.to_fixed(1)} ")
  }

  text
}

// Each grain keeps to a lane of its own between the banks.
pub fn Line.position(self, spot: Spot, distance: Int, rain: Rain) -> Point {
  marker = @markers[distance / marker_spacing]
  lane = noise.wobble(:lane, spot) * F64(river_width(rain) / 2 - 14)
  rounded(marker.x + lane * marker.bank_x, marker.y + lane * marker.bank_y)
}

// Dots are painted a color at a time, so in a crowd the last color would hide the rest. Dealing the
// travelers into layers gives each color its turn on top.
pub fn Line.afloat(
  self,
  travelers: Picture,
  journeys: Timetable,
  rain: Rain,
  week: Week,
  layer_count: Size = 12,
) -> List<Dots> {
  var layers = List.filled(layer_count, Dots())
  for i, spot in travelers.spots {
    at = @position(spot, journeys[spot].distance(week), rain)
    layers[spot % layer_count].add(at, travelers.grains[i].color)
  }

  layers
}
