// What lies behind the line: hills, terraces, the sea and the rain.
import ./noise
import ./river { Rain }
import ./route { map_height, map_width }

pub view Scenery(rain: Rain) {
  <g class="land">
    <path d="M1020 240l100-100l100 100m-40-40l110-110l130 130m-40-40l60-60l110 110"/>
    <path d="M1900 900l110-110l110 110m-50-50l60-60l110 110M420 900l90-90l90 90m-40-40l70-70l110 110"/>
    <path d="M2160 1790h260m-320 50h380m-440 50h500"/>
    for (x, y) in [(850, 1990), (960, 1930), (1560, 2140), (1670, 2080), (780, 2940)] key x {
      <path d="M{x} {y}v-34h-42l42-96l42 96h-42"/>
    }
  </g>
  <path class="sea" d="M{map_width} 1880H2900L2380 2400V2740L2070 {map_height}H{map_width}Z"/>
  <g class="waves">
    for (x, y) in [(2920, 2040), (2990, 2180), (2330, 2950), (3000, 2920), (2460, 2790)] key x {
      <path d="M{x} {y}q20-26 40 0t40 0t40 0t40 0"/>
    }
  </g>
  <path class="rain" d={streaks(rain)}/>
}

fn streaks(rain: Rain) -> Text {
  var path = ""
  for drop in 0..(rain + 1) * (rain + 1) * 5 {
    x = noise.percentile(:raindrop, 2 * drop) * map_width / 100
    y = noise.percentile(:raindrop, 2 * drop + 1) * map_height / 100
    path.add("M{x} {y}l{-8 - 2 * rain} {24 + 6 * rain}")
  }

  path
}
