import ./dots { Dot, grain_width, path }
import ./pattern { Color }

// The drawing reaches this far from its center, which leaves a margin round the sand.
pub const disc_radius = 1050

// A round slate to draw sand on.
pub view Disc(label: Str, children: view()) {
  <svg
    viewBox="{-disc_radius} {-disc_radius} {2 * disc_radius} {2 * disc_radius}"
    role="img"
    aria-label={label}
  >
    <circle r={disc_radius - 5}/>
    children()
  </svg>
}

pub view Sand(dots: List<Dot>, width: Int = grain_width) {
  <g stroke-width={width} stroke-linecap="round" fill="none">
    for color in Color.all {
      <path class="{color.name}" d={path(dots, color)}/>
    }
  </g>
}
