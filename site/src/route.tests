test "the line runs only level, upright or at 45 degrees" {
  corners = Stop.all.flat_map(approach)
  for at in 1..corners.size {
    (across, down) = (corners[at].0 - corners[at - 1].0, corners[at].1 - corners[at - 1].1)
    expect across == 0 or down == 0 or across.abs() == down.abs()
  }
}

test "in any lane, a grain passes through every stop, stays between the banks, and never jumps" {
  set_time_limit(120s)
  rain = each(0..=river.heaviest_rain)
  line = Line()
  half_width = F64(river_width(rain)) / 2.0
  var spot_by_lane = Map<Int, Spot>()
  for spot in 0..mandala.grain_count { spot_by_lane[noise.percentile(:lane, spot)] = spot }

  for _, spot in spot_by_lane {
    for stop in Stop.all {
      expect line.position(spot, Int(stop) * leg, rain).distance_to(station(stop)) < half_width
    }

    for distance in 20..=80_000 by 20 {
      here = line.position(spot, distance, rain)
      expect here.distance_to(line.position(spot, distance - 20, rain)) < 8.0
      marker = line.markers[distance / 20]
      expect here.distance_to(rounded(marker.x, marker.y)) < half_width - 6.0
    }
  }
}
